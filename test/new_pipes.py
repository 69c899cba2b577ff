#!/usr/bin/env python3
"""Makes a named pipe anew under a running recorder, as a station's script may when it restarts."""
import itertools
import os
import subprocess
import time

from helpers import check_all, filed, packet, start_recorder, try_send, wait_until


def check(old_writer, meanwhile):
    """Whatever went before, the recorder reads the pipe that now has the name, and has it to itself."""
    archive, pipe = f"quakes-{old_writer}-{meanwhile}", f"pipe-{old_writer}-{meanwhile}"
    os.mkfifo(pipe)
    recorder = start_recorder(archive, pipe)
    try:
        wait_until(lambda: try_send(pipe, b""), "nobody reads the first pipe")
        with open(pipe, "wb", buffering=0) as writer:
            writer.write(packet(0))
            if old_writer == "left":
                writer.close()
            time.sleep(0.5)
            os.remove(pipe)
            if meanwhile == "at-once":
                os.mkfifo(pipe)
            if meanwhile == "file":
                open(pipe, "w").close()
            if old_writer == "leaves":
                writer.close()
            if meanwhile != "at-once":
                time.sleep(2.5)
                os.mkfifo(f"{pipe}.new")
                os.rename(f"{pipe}.new", pipe)
            wait_until(lambda: try_send(pipe, packet(1)), "nobody reads the new pipe")

        wait_until(lambda: filed(archive) == [0, 1], "a packet wasn't filed")
        rival = start_recorder(archive, pipe)
        try:
            assert rival.wait(timeout=20) == 1 and "another recorder" in rival.stderr.read()
        finally:
            rival.terminate()
        assert try_send(pipe, packet(2))
    finally:
        recorder.terminate()
        _, log = recorder.communicate()

    assert filed(archive) == [0, 1, 2]
    assert log == f"seismic: {pipe}: the pipe is gone, so waiting for a new one by that name\n", log


check_all([*itertools.product([check], ["left", "leaves", "stays"], ["at-once", "nothing", "file"])])

# With --once it waits for the new pipe too, and a writer's long pause cuts no packet.
os.mkfifo("pipe-once")
recorder = start_recorder("--once", "quakes-once", "pipe-once")
try:
    wait_until(lambda: os.path.isdir("quakes-once/.pipes"), "the recorder didn't start")
    os.mkfifo("pipe-once.new")
    os.rename("pipe-once.new", "pipe-once")
    station = '(printf %s "$0"; sleep 2.5; printf %s "$1") > pipe-once'
    subprocess.run(["timeout", "30", "sh", "-c", station, packet(0)[:9], packet(0)[9:]], check=True)
    assert recorder.wait(timeout=20) == 0 and filed("quakes-once") == [0]
finally:
    recorder.terminate()
