#!/usr/bin/env python3
"""A recorder that fails to start costs a waiting station nothing."""
import os
import subprocess
import time
import zlib

PROGRAM = os.environ["PROGRAM"]
MINUTE = ["--from", "2027-01-05", "--to", "2027-01-05T00:01:00Z"]


def packet(second, values, revision=0):
    body = f"A@1 2027-01-05T00:00:{second:02}Z {revision} {values}"
    return f"${body}*{zlib.crc32(body.encode()):08x}\n"


def start(folder, script, *arguments):
    command = ["timeout", "-s", "KILL", "100", "sh", "-c", script, *arguments]
    return subprocess.Popen(command, cwd=folder, stdout=subprocess.PIPE, stderr=subprocess.PIPE, text=True)


def record(folder, sources):
    return start(folder, f'exec "$0" record q {sources}', PROGRAM)


def station(folder, pipe, text):
    """Returns a station that's waiting to be let in."""
    process = start(folder, 'echo; exec > "$0"; printf %s "$1"', pipe, text)
    process.stdout.readline()
    time.sleep(0.2)
    return process


def filed(folder):
    done = subprocess.run([PROGRAM, "extract", "q", "A@1", *MINUTE], cwd=folder, capture_output=True, text=True)
    return [int(value) for row in done.stdout.splitlines()[1:] if (value := row.split(",")[1]) != "NaN"]


def expect_next_recorder_has(folder, stations, values):
    recorder = record(folder, "alps coast")
    try:
        codes = [process.wait() for process in stations]
        assert not any(codes), f"the stations ended with {codes}"
        deadline = time.monotonic() + 20
        while filed(folder) != values:
            assert time.monotonic() < deadline, f"a packet was lost: {filed(folder)}"
            time.sleep(0.05)
    finally:
        recorder.terminate()
        recorder.communicate()


for pipe in ["alps", "coast"]:
    os.mkfifo(pipe)
waiting = station(".", "alps", packet(0, "12 0 -7"))
mistyped = record(".", "alps caost")
assert mistyped.communicate() == ("", 'seismic: "caost": no such file or folder\n') and mistyped.returncode == 1
expect_next_recorder_has(".", [waiting], [12, 0, -7])
