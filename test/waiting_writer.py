#!/usr/bin/env python3
"""A station that's already waiting on a pipe that was made anew loses nothing when the old one ends."""
import fcntl
import os
import struct
import subprocess
import termios
import time

from helpers import check_all, filed, hold_lock, holds_within, packet, start_recorder


def is_drained(writer):
    return struct.unpack("i", fcntl.ioctl(writer, termios.FIONREAD, bytes(4))) == (0,)


def check(backlog, pause):
    archive, pipe = f"quakes-{backlog}", f"pipe-{backlog}"
    os.mkfifo(pipe)

    # A recorder that lets the station in and then closes the pipe is soon back, and may be in time.
    # With a backlog, this lock fills its queue, after about 65 reads, and so keeps it away.
    folder = hold_lock(archive)
    recorder = start_recorder(archive, pipe, output=subprocess.DEVNULL)
    try:
        with open(pipe, "wb", buffering=0) as old_writer:
            for second in range(backlog):
                old_writer.write(packet(second))
                holds_within(2, lambda: is_drained(old_writer), pause=0.01)
            os.remove(pipe)
            os.mkfifo(pipe)
            sending = f'exec > "$0"; {pause}; printf %s "$1"'
            station = subprocess.Popen(["timeout", "60", "sh", "-c", sending, pipe, packet(backlog)])
            time.sleep(0.5)

        time.sleep(1.5)
        fcntl.flock(folder, fcntl.LOCK_UN)
        assert station.wait() == 0, f"the station ended with {station.returncode}"
        assert holds_within(20, lambda: filed(archive) == [*range(backlog + 1)]), "a packet was lost"
    finally:
        os.close(folder)
        recorder.terminate()
        recorder.wait()


check_all([(check, backlog, ":") for backlog in range(6)] + [(check, backlog, "sleep 0.1") for backlog in [64, 65, 66]])
