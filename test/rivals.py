#!/usr/bin/env python3
"""Gives two recorders the same named pipe, in each pair of ways. The second must be refused."""
import itertools
import os
import subprocess

from helpers import PROGRAM, check_all, packet, wait_until

WAYS = {
    "name": "pipe",
    "link": "link",
    "hard-link": "hard-link",
    "dash": "- < pipe",
    "dev-stdin": "/dev/stdin < pipe",
    "descriptor": "/dev/fd/3 3< pipe",
}


def start(folder, way):
    command = ["sh", "-c", f'exec timeout -s KILL 60 "$0" record quakes {WAYS[way]}', PROGRAM]
    return subprocess.Popen(command, cwd=folder, stdout=subprocess.PIPE, stderr=subprocess.PIPE, text=True)


def check(first, second):
    folder = f"{first}-and-{second}"
    os.mkdir(folder)
    os.mkfifo(f"{folder}/pipe")
    os.symlink("pipe", f"{folder}/link")
    os.link(f"{folder}/pipe", f"{folder}/hard-link")
    writer = os.open(f"{folder}/pipe", os.O_RDWR)
    recorders = [start(folder, first)]
    try:
        os.write(writer, packet(0, 7, channel="A@1"))
        wait_until(lambda: os.path.exists(f"{folder}/quakes/A@1"), "the first recorder filed nothing")
        recorders.append(start(folder, second))
        assert recorders[1].wait(timeout=20) == 1 and "another recorder" in recorders[1].stderr.read()
        os.write(writer, packet(0, 7, channel="B@1"))
    finally:
        for recorder in recorders:
            recorder.terminate()
        summaries = [recorder.communicate()[0] for recorder in recorders]
        os.close(writer)

    assert summaries == ["packets filed: 2, refused: 0, new samples: 2, conflicts: 0\n", ""], summaries


check_all([*itertools.product([check], WAYS, WAYS)], at_once=12)
