#!/usr/bin/env python3
"""A pipe that's made anew as the recorder starts neither stops it nor loses a packet."""
import os
import subprocess
import tempfile
import time
import zlib

PROGRAM = os.environ["PROGRAM"]
MINUTE = ["--from", "2027-01-05", "--to", "2027-01-05T00:01:00Z"]


def packet(second):
    body = f"A@1 2027-01-05T00:00:{second:02}Z 0 {second}"
    return f"${body}*{zlib.crc32(body.encode()):08x}\n".encode()


def filed():
    done = subprocess.run([PROGRAM, "extract", "q", "A@1", *MINUTE], capture_output=True, text=True)
    return [int(value) for row in done.stdout.splitlines()[1:] if (value := row.split(",")[1]) != "NaN"]


# On one core, the station usually runs as soon as it's let in.
os.sched_setaffinity(0, {min(os.sched_getaffinity(0))})
top = os.getcwd()
for _ in range(10):
    os.chdir(tempfile.mkdtemp(dir=top))
    os.mkfifo("p")
    recorder = subprocess.Popen(["timeout", "2", PROGRAM, "record", "q", "p"])
    with open("p", "wb", buffering=0) as station:
        station.write(packet(0))
        os.remove("p")
        time.sleep(0.05)
        os.mkfifo("p")
    assert recorder.wait() == 124 and filed() == [0], (recorder.returncode, filed())
