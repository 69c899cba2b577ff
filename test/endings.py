#!/usr/bin/env python3
"""However a recorder comes to be done with a pipe, a packet that the pipe then takes is filed."""
import concurrent.futures
import contextlib
import fcntl
import itertools
import os
import subprocess
import time
import zlib

PROGRAM = os.environ["PROGRAM"]
DAY = ["--from", "2027-01-05", "--to", "2027-01-06"]


def packet(second):
    body = f"A@1 2027-01-05T00:{second // 60:02}:{second % 60:02}Z 0 {second}"
    return f"${body}*{zlib.crc32(body.encode()):08x}".encode()


def check(ending, backlog):
    archive, pipe = f"quakes-{ending}-{backlog}", f"pipe-{ending}-{backlog}"
    os.mkfifo(pipe)

    # This lock keeps the recorder from finishing. Its queue is full after about 65 reads.
    os.makedirs(f"{archive}/A@1")
    folder = os.open(f"{archive}/A@1", os.O_RDONLY)
    fcntl.flock(folder, fcntl.LOCK_SH)
    command = [PROGRAM, "record", archive, pipe, *(["--once"] if ending == "once" else [])]
    recorder = subprocess.Popen(["timeout", "-s", "KILL", "120", *command], stdout=subprocess.DEVNULL)
    try:
        # A packet with no newline is only passed on at the next one, or at the ending.
        with open(pipe, "wb", buffering=0) as writer:
            for second in range(backlog):
                writer.write(packet(second))
                time.sleep(0.02)
            time.sleep(1)
            if ending == "signal":
                recorder.terminate()
                time.sleep(1)

        time.sleep(1)
        sent = backlog
        with contextlib.suppress(OSError):  # With no reader, the station knows to send it later.
            writer = os.open(pipe, os.O_WRONLY | os.O_NONBLOCK)
            os.write(writer, packet(sent))
            os.close(writer)
            sent += 1
    finally:
        os.close(folder)
        code = recorder.wait()

    assert code in ([0] if ending == "once" else [-15, 143]), (ending, backlog, code)
    rows = subprocess.check_output([PROGRAM, "extract", archive, "A@1", *DAY], text=True).splitlines()
    filed = [row.split(",")[1] for row in rows[1 : sent + 2]]
    assert filed == [*map(str, range(sent)), "NaN"], (ending, backlog, filed[-3:])


cases = [*itertools.product(["once", "signal"], [1, 64, 65, 66, 100])]
with concurrent.futures.ThreadPoolExecutor(len(cases)) as pool:
    outcomes = [pool.submit(check, *case) for case in cases]
failures = [outcome.exception() for outcome in outcomes if outcome.exception()]
assert not failures, failures
