#!/usr/bin/env python3
"""Holds a channel's real flock, as a backup might, to see who waits for it and who doesn't."""
import fcntl
import os
import subprocess

from helpers import DAY, PROGRAM, hold_lock, packet, wait_until

QUERIES = [[query, "quakes", "A@1", *DAY] for query in ["extract", "gaps", "conflicts"]]


def recorder(channel, revision):
    """Returns a command that files 20,000 samples, each with the value `revision`."""
    with open(f"{channel}-{revision}", "wb") as out:
        out.write(packet(0, " ".join([str(revision)] * 20_000), revision, channel))
    return ["record", "quakes", out.name]


def start(arguments, stdout=subprocess.DEVNULL, stderr=None):
    return subprocess.Popen(["timeout", "60", PROGRAM, *arguments], stdout=stdout, stderr=stderr)


def check(mode, waiting, free):
    folder = hold_lock("quakes", mode)
    blocked = [start(arguments) for arguments in waiting]
    for arguments in free:
        assert start(arguments).wait() == 0, arguments
    try:
        blocked[0].wait(timeout=1)
    except subprocess.TimeoutExpired:
        pass
    assert [process.poll() for process in blocked] == [None] * len(blocked)
    os.close(folder)
    assert [process.wait() for process in blocked] == [0] * len(blocked)


for revision in [0, 1]:
    assert start(recorder("A@1", revision)).wait() == 0

check(fcntl.LOCK_EX, waiting=[*QUERIES, recorder("A@1", 2)], free=[recorder("B@1", 0)])
check(fcntl.LOCK_SH, waiting=[recorder("A@1", 3)], free=QUERIES)

# A query that's stuck on a full pipe, as under a pager, doesn't keep the recorders out.
for revision, query in [(4, QUERIES[0]), (5, QUERIES[2])]:
    stuck = start(query, stdout=subprocess.PIPE)
    stuck.stdout.read(1000)
    assert start(recorder("A@1", revision)).wait() == 0 and stuck.poll() is None
    stuck.communicate()
    assert stuck.returncode == 0

# Nor does a recorder that's stuck on its warning of a torn log.
with open("quakes/A@1/2027-01-05.losers", "ab") as log:
    log.write(b"torn")
unread, full = os.pipe()
os.write(full, bytes(fcntl.fcntl(full, fcntl.F_GETPIPE_SZ)))
stuck = start(recorder("A@1", 6), stderr=full)
os.close(full)
wait_until(lambda: os.path.getsize(log.name) % 32 == 0, "the torn end wasn't dropped")
assert start(recorder("A@1", 7)).wait() == 0 and stuck.poll() is None
with open(unread, "rb") as messages:
    assert b"dropped a damaged record" in messages.read() and stuck.wait() == 0
