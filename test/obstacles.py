#!/usr/bin/env python3
"""Puts each kind of obstacle in each place on a real disk, and takes it away, under one recorder."""
import itertools
import os
import shutil
import socket
import subprocess

from helpers import HOUR, PROGRAM, check_all, filed, packet, rows, run

BAD_DAY = "BAD@1/2027-01-05"


def kept_and_lost(archive, channel):
    return filed(archive, channel), [int(row[6]) for row in rows("conflicts", archive, channel, *HOUR)]


def put(kind, path, moved):
    if kind == "link":
        os.symlink(os.path.abspath(moved), path)
    elif kind == "dangling":
        os.symlink("nowhere", path)
    elif kind == "pipe":
        os.mkfifo(path)
    elif kind == "socket":
        socket.socket(socket.AF_UNIX).bind(path)
    elif kind == "file":
        open(path, "w").close()
    else:
        os.makedirs(f"{path}/x")


def check(number, place, kind):
    archive, moved = f"quakes-{number}", f"moved-{number}"
    path = f"{archive}/{place}"
    first = packet(0, 1, 0, "BAD@1") + packet(0, 1, 0, "COAST@1") + packet(0, 2, 1, "BAD@1")
    run("record", archive, "-", data=first)
    if place.endswith(".copy"):
        open(f"{archive}/{BAD_DAY}.unsynced", "w").close()
    if os.path.exists(path):
        os.rename(path, moved)
    put(kind, path, moved)

    command = ["timeout", "-s", "KILL", "100", PROGRAM, "record", archive, "-"]
    pipes = dict.fromkeys(["stdin", "stdout", "stderr"], subprocess.PIPE)
    with subprocess.Popen(command, bufsize=0, **pipes) as recorder:
        recorder.stdin.write(packet(0, "3 3", 2, "BAD@1") + packet(0, "0 0", 1, "COAST@1"))
        line = recorder.stderr.readline().decode()
        assert f'BAD@1 at 2027-01-05T00:00:00Z: "{path}": ' in line, line
        shutil.rmtree(path) if kind == "folder" else os.remove(path)
        if os.path.exists(moved):
            os.rename(moved, path)
        assert kept_and_lost(archive, "BAD@1") == ([2], [1])
        counts, log = recorder.communicate(packet(0, "4 4", 2, "BAD@1"))

    assert (recorder.returncode, log) == (1, b""), (recorder.returncode, log)
    assert counts == b"packets filed: 2, refused: 1, new samples: 2, conflicts: 2\n", counts
    assert kept_and_lost(archive, "COAST@1") == ([0, 0], [1])
    assert kept_and_lost(archive, "BAD@1") == ([4, 4], [1, 2])


odd = ["link", "dangling", "pipe", "socket"]
cases = [
    *itertools.product(["BAD@1"], [*odd, "file"]),
    *itertools.product([f"{BAD_DAY}.samples", f"{BAD_DAY}.losers"], [*odd, "folder"]),
    *itertools.product([f"{BAD_DAY}.unsynced", f"{BAD_DAY}.samples.copy", f"{BAD_DAY}.losers.copy"], ["folder"]),
]
check_all([(check, number, *case) for number, case in enumerate(cases)], at_once=4)
