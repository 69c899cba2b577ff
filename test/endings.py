#!/usr/bin/env python3
"""However a recorder comes to be done with a pipe, a packet that the pipe then takes is filed."""
import contextlib
import itertools
import os
import subprocess
import time

from helpers import check_all, hold_lock, packet, shown, start_recorder


def check(ending, backlog):
    archive, pipe = f"quakes-{ending}-{backlog}", f"pipe-{ending}-{backlog}"
    os.mkfifo(pipe)

    # This lock keeps the recorder from finishing. Its queue is full after about 65 reads.
    folder = hold_lock(archive)
    recorder = start_recorder(archive, pipe, *(["--once"] if ending == "once" else []), output=subprocess.DEVNULL)
    try:
        # A packet with no newline is only passed on at the next one, or at the ending.
        with open(pipe, "wb", buffering=0) as writer:
            for second in range(backlog):
                writer.write(packet(second).rstrip())
                time.sleep(0.02)
            time.sleep(1)
            if ending == "signal":
                recorder.terminate()
                time.sleep(1)

        time.sleep(1)
        sent = backlog
        with contextlib.suppress(OSError):  # With no reader, the station knows to send it later.
            writer = os.open(pipe, os.O_WRONLY | os.O_NONBLOCK)
            os.write(writer, packet(sent).rstrip())
            os.close(writer)
            sent += 1
    finally:
        os.close(folder)
        code = recorder.wait()

    assert code in ([0] if ending == "once" else [-15, 143]), (ending, backlog, code)
    values = shown(archive)[: sent + 1]
    assert values == [*map(str, range(sent)), "NaN"], (ending, backlog, values[-3:])


check_all([*itertools.product([check], ["once", "signal"], [1, 64, 65, 66, 100])])
