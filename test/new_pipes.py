#!/usr/bin/env python3
"""Makes a named pipe anew under a running recorder, as a station's script may when it restarts."""
import concurrent.futures
import itertools
import os
import subprocess
import time

from helpers import PROGRAM, filed, packet


def wait_until(is_done, what):
    deadline = time.monotonic() + 30
    while not is_done():
        assert time.monotonic() < deadline, what
        time.sleep(0.05)


def try_send(pipe, text):
    try:
        writer = os.open(pipe, os.O_WRONLY | os.O_NONBLOCK)
    except OSError:
        return False
    os.write(writer, text)
    os.close(writer)
    return True


def start(*arguments):
    command = ["timeout", "-s", "KILL", "100", PROGRAM, "record", *arguments]
    return subprocess.Popen(command, stdout=subprocess.PIPE, stderr=subprocess.PIPE, text=True)


def check(old_writer, meanwhile):
    """Whatever went before, the recorder reads the pipe that now has the name, and has it to itself."""
    archive, pipe = f"quakes-{old_writer}-{meanwhile}", f"pipe-{old_writer}-{meanwhile}"
    os.mkfifo(pipe)
    recorder = start(archive, pipe)
    try:
        wait_until(lambda: try_send(pipe, b""), "nobody reads the first pipe")
        with open(pipe, "wb", buffering=0) as writer:
            writer.write(packet(0))
            if old_writer == "left":
                writer.close()
            time.sleep(0.5)
            os.remove(pipe)
            if meanwhile == "at-once":
                os.mkfifo(pipe)
            if meanwhile == "file":
                open(pipe, "w").close()
            if old_writer == "leaves":
                writer.close()
            if meanwhile != "at-once":
                time.sleep(2.5)
                os.mkfifo(f"{pipe}.new")
                os.rename(f"{pipe}.new", pipe)
            wait_until(lambda: try_send(pipe, packet(1)), "nobody reads the new pipe")

        wait_until(lambda: filed(archive) == [0, 1], "a packet wasn't filed")
        rival = start(archive, pipe)
        try:
            assert rival.wait(timeout=20) == 1 and "another recorder" in rival.stderr.read()
        finally:
            rival.terminate()
        assert try_send(pipe, packet(2))
    finally:
        recorder.terminate()
        _, log = recorder.communicate()

    assert filed(archive) == [0, 1, 2]
    assert log == f"seismic: {pipe}: the pipe is gone, so waiting for a new one by that name\n", log


cases = [*itertools.product(["left", "leaves", "stays"], ["at-once", "nothing", "file"])]
with concurrent.futures.ThreadPoolExecutor(len(cases)) as pool:
    outcomes = {case: pool.submit(check, *case) for case in cases}
failures = {case: outcome.exception() for case, outcome in outcomes.items() if outcome.exception()}
assert not failures, failures

# With --once it waits for the new pipe too, and a writer's long pause cuts no packet.
os.mkfifo("pipe-once")
recorder = start("--once", "quakes-once", "pipe-once")
try:
    wait_until(lambda: os.path.isdir("quakes-once/.pipes"), "the recorder didn't start")
    os.mkfifo("pipe-once.new")
    os.rename("pipe-once.new", "pipe-once")
    station = '(printf %s "$0"; sleep 2.5; printf %s "$1") > pipe-once'
    subprocess.run(["timeout", "30", "sh", "-c", station, packet(0)[:9], packet(0)[9:]], check=True)
    assert recorder.wait(timeout=20) == 0 and filed("quakes-once") == [0]
finally:
    recorder.terminate()
