#!/usr/bin/env python3
"""Makes a named pipe anew under a running recorder, as a station's script may when it restarts."""
import os
import subprocess
import time
import zlib

PROGRAM = os.environ["PROGRAM"]
MINUTE = ["--from", "2027-01-05", "--to", "2027-01-05T00:01:00Z"]


def packet(second):
    body = f"A@1 2027-01-05T00:00:{second:02}Z 0 {second}"
    return f"${body}*{zlib.crc32(body.encode()):08x}\n".encode()


def wait_until(is_done, what):
    deadline = time.monotonic() + 30
    while not is_done():
        assert time.monotonic() < deadline, what
        time.sleep(0.05)


def try_send(pipe, text):
    try:
        writer = os.open(pipe, os.O_WRONLY | os.O_NONBLOCK)
    except OSError:
        return False
    os.write(writer, text)
    os.close(writer)
    return True


def start(archive, pipe):
    command = ["timeout", "-s", "KILL", "100", PROGRAM, "record", archive, pipe]
    return subprocess.Popen(command, stdout=subprocess.PIPE, stderr=subprocess.PIPE, text=True)


def filed(archive):
    rows = subprocess.check_output([PROGRAM, "extract", archive, "A@1", *MINUTE], text=True).splitlines()
    return [int(value) for row in rows[1:] if (value := row.split(",")[1]) != "NaN"]


os.mkfifo("pipe")
recorder = start("quakes", "pipe")
try:
    wait_until(lambda: try_send("pipe", packet(0)), "nobody reads the first pipe")
    time.sleep(0.5)
    os.remove("pipe")
    os.mkfifo("pipe")
    wait_until(lambda: try_send("pipe", packet(1)), "nobody reads the new pipe")
finally:
    recorder.terminate()
    recorder.wait()
assert filed("quakes") == [0, 1]
