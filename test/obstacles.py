#!/usr/bin/env python3
"""Puts each kind of obstacle in each place on a real disk, and takes it away, under one recorder."""
import concurrent.futures
import itertools
import os
import shutil
import socket
import subprocess
import zlib

PROGRAM = os.environ["PROGRAM"]
MINUTE = ["--from", "2027-01-05", "--to", "2027-01-05T00:01:00Z"]
DAY = "BAD@1/2027-01-05"


def packet(channel, revision, values):
    body = f"{channel} 2027-01-05T00:00:00Z {revision} {values}"
    return f"${body}*{zlib.crc32(body.encode()):08x}\n"


def column(index, query, archive, channel):
    rows = subprocess.check_output([PROGRAM, query, archive, channel, *MINUTE], text=True).splitlines()
    return [value for row in rows[1:] if (value := row.split(",")[index]) != "NaN"]


def kept_and_lost(archive, channel):
    return column(1, "extract", archive, channel), column(6, "conflicts", archive, channel)


def put(kind, path, moved):
    if kind == "link":
        os.symlink(os.path.abspath(moved), path)
    elif kind == "dangling":
        os.symlink("nowhere", path)
    elif kind == "pipe":
        os.mkfifo(path)
    elif kind == "socket":
        socket.socket(socket.AF_UNIX).bind(path)
    elif kind == "file":
        open(path, "w").close()
    else:
        os.makedirs(f"{path}/x")


def check(number, place, kind):
    archive, moved = f"quakes-{number}", f"moved-{number}"
    path = f"{archive}/{place}"
    first = "".join(packet(channel, 0, "1") for channel in ["BAD@1", "COAST@1"]) + packet("BAD@1", 1, "2")
    subprocess.run([PROGRAM, "record", archive, "-"], input=first, text=True, check=True, capture_output=True)
    if place.endswith(".copy"):
        open(f"{archive}/{DAY}.unsynced", "w").close()
    if os.path.exists(path):
        os.rename(path, moved)
    put(kind, path, moved)

    command = ["timeout", "-s", "KILL", "100", PROGRAM, "record", archive, "-"]
    pipes = dict.fromkeys(["stdin", "stdout", "stderr"], subprocess.PIPE)
    with subprocess.Popen(command, text=True, bufsize=1, **pipes) as recorder:
        recorder.stdin.write(packet("BAD@1", 2, "3 3") + packet("COAST@1", 1, "0 0"))
        line = recorder.stderr.readline()
        assert f'BAD@1 at 2027-01-05T00:00:00Z: "{path}": ' in line, line
        shutil.rmtree(path) if kind == "folder" else os.remove(path)
        if os.path.exists(moved):
            os.rename(moved, path)
        assert kept_and_lost(archive, "BAD@1") == (["2"], ["1"])
        counts, log = recorder.communicate(packet("BAD@1", 2, "4 4"))

    assert (recorder.returncode, log) == (1, ""), (recorder.returncode, log)
    assert counts == "packets filed: 2, refused: 1, new samples: 2, conflicts: 2\n", counts
    assert kept_and_lost(archive, "COAST@1") == (["0", "0"], ["1"])
    assert kept_and_lost(archive, "BAD@1") == (["4", "4"], ["1", "2"])


odd = ["link", "dangling", "pipe", "socket"]
cases = [
    *itertools.product(["BAD@1"], [*odd, "file"]),
    *itertools.product([f"{DAY}.samples", f"{DAY}.losers"], [*odd, "folder"]),
    *itertools.product([f"{DAY}.unsynced", f"{DAY}.samples.copy", f"{DAY}.losers.copy"], ["folder"]),
]
with concurrent.futures.ThreadPoolExecutor(4) as pool:
    outcomes = {case: pool.submit(check, number, *case) for number, case in enumerate(cases)}
failures = {case: outcome.exception() for case, outcome in outcomes.items() if outcome.exception()}
assert not failures, failures
