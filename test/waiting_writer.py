#!/usr/bin/env python3
"""A station that's already waiting on a pipe that was made anew loses nothing when the old one ends."""
import fcntl
import itertools
import os
import shutil
import struct
import subprocess
import termios
import time

from helpers import check_all, filed, hold_lock, holds_within, packet, start_recorder, wait_until


def is_drained(writer):
    return struct.unpack("i", fcntl.ioctl(writer, termios.FIONREAD, bytes(4))) == (0,)


def check_backlog(backlog, pause):
    archive, pipe = f"quakes-{backlog}", f"pipe-{backlog}"
    os.mkfifo(pipe)

    # A recorder that lets the station in and then closes the pipe is soon back, and may be in time.
    # With a backlog, this lock fills its queue, after about 65 reads, and so keeps it away.
    folder = hold_lock(archive)
    recorder = start_recorder(archive, pipe, output=subprocess.DEVNULL)
    try:
        with open(pipe, "wb", buffering=0) as old_writer:
            for second in range(backlog):
                old_writer.write(packet(second))
                holds_within(2, lambda: is_drained(old_writer), pause=0.01)
            os.remove(pipe)
            os.mkfifo(pipe)
            sending = f'exec > "$0"; {pause}; printf %s "$1"'
            station = subprocess.Popen(["timeout", "60", "sh", "-c", sending, pipe, packet(backlog)])
            time.sleep(0.5)

        time.sleep(1.5)
        fcntl.flock(folder, fcntl.LOCK_UN)
        assert station.wait() == 0, f"the station ended with {station.returncode}"
        assert holds_within(20, lambda: filed(archive) == [*range(backlog + 1)]), "a packet was lost"
    finally:
        os.close(folder)
        recorder.terminate()
        recorder.wait()


def check_unreservable(obstacle, old_writer):
    """The recorder fails if it can't reserve the new pipe, so it mustn't have let the station in."""
    archive, pipe = f"quakes-{obstacle}-{old_writer}", f"pipe-{obstacle}-{old_writer}"
    os.mkfifo(pipe)
    os.mkfifo(f"{pipe}.new")
    new = os.stat(f"{pipe}.new")
    reservation = f"{archive}/.pipes/{new.st_dev}-{new.st_ino}"
    os.makedirs(reservation if obstacle == "folder" else f"{archive}/.pipes")
    rival = os.open(reservation, os.O_RDONLY if obstacle == "folder" else os.O_CREAT)
    fcntl.flock(rival, fcntl.LOCK_EX)

    # The station is waiting before its pipe gets the name, so the recorder can't be there first.
    sending = ["timeout", "60", "sh", "-c", 'echo; printf %s "$1" > "$0"', f"{pipe}.new", packet(1)]
    station = subprocess.Popen(sending, stdout=subprocess.PIPE)
    station.stdout.readline()
    time.sleep(0.5)
    recorder = start_recorder(archive, pipe)
    try:
        with open(pipe, "wb", buffering=0) as writer:
            writer.write(packet(0))
            wait_until(lambda: filed(archive) == [0], "the old pipe wasn't read")
            os.link(f"{pipe}.new", f"{pipe}.link")  # A station that's slow to start needs the first name.
            os.rename(f"{pipe}.link", pipe)
            if old_writer == "leaves":
                writer.close()
            counts, log = recorder.communicate(timeout=30)

        message = ".pipes" if obstacle == "folder" else "another recorder"
        assert (recorder.returncode, counts) == (1, "") and message in log.splitlines()[-1], log
        os.close(rival)
        shutil.rmtree(f"{archive}/.pipes")
        recorder = start_recorder(archive, pipe)
        assert station.wait() == 0, f"the station ended with {station.returncode}"
        wait_until(lambda: filed(archive) == [0, 1], "a packet was lost")
    finally:
        for process in [recorder, station]:
            process.terminate()
            process.wait()


check_all([
    *itertools.product([check_backlog], range(6), [":"]),
    *itertools.product([check_backlog], [64, 65, 66], ["sleep 0.1"]),
    *itertools.product([check_unreservable], ["folder", "rival"], ["leaves", "stays"]),
])
