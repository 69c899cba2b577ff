#!/usr/bin/env python3
"""However a recorder comes to be done with a pipe, a packet that the pipe then takes is filed."""
import concurrent.futures
import contextlib
import fcntl
import itertools
import os
import subprocess
import time

from helpers import PROGRAM, packet, shown


def check(ending, backlog):
    archive, pipe = f"quakes-{ending}-{backlog}", f"pipe-{ending}-{backlog}"
    os.mkfifo(pipe)

    # This lock keeps the recorder from finishing. Its queue is full after about 65 reads.
    os.makedirs(f"{archive}/A@1")
    folder = os.open(f"{archive}/A@1", os.O_RDONLY)
    fcntl.flock(folder, fcntl.LOCK_SH)
    command = [PROGRAM, "record", archive, pipe, *(["--once"] if ending == "once" else [])]
    recorder = subprocess.Popen(["timeout", "-s", "KILL", "120", *command], stdout=subprocess.DEVNULL)
    try:
        # A packet with no newline is only passed on at the next one, or at the ending.
        with open(pipe, "wb", buffering=0) as writer:
            for second in range(backlog):
                writer.write(packet(second).rstrip())
                time.sleep(0.02)
            time.sleep(1)
            if ending == "signal":
                recorder.terminate()
                time.sleep(1)

        time.sleep(1)
        sent = backlog
        with contextlib.suppress(OSError):  # With no reader, the station knows to send it later.
            writer = os.open(pipe, os.O_WRONLY | os.O_NONBLOCK)
            os.write(writer, packet(sent).rstrip())
            os.close(writer)
            sent += 1
    finally:
        os.close(folder)
        code = recorder.wait()

    assert code in ([0] if ending == "once" else [-15, 143]), (ending, backlog, code)
    values = shown(archive)[: sent + 1]
    assert values == [*map(str, range(sent)), "NaN"], (ending, backlog, values[-3:])


cases = [*itertools.product(["once", "signal"], [1, 64, 65, 66, 100])]
with concurrent.futures.ThreadPoolExecutor(len(cases)) as pool:
    outcomes = [pool.submit(check, *case) for case in cases]
failures = [outcome.exception() for outcome in outcomes if outcome.exception()]
assert not failures, failures
