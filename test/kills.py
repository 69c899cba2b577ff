#!/usr/bin/env python3
"""Files a whole day at 100 Hz with several recorders, while they're killed and a reader looks on."""
import filecmp
import os
import random
import shutil
import subprocess
import time

from helpers import DAY, HOUR, PROGRAM, rows, run, shown

CHANNEL = "ALPS.HHZ@100"
SAMPLES = f"{CHANNEL}/2027-01-05.samples"
rng = random.Random(1)


def start(archive, source):
    quiet = subprocess.DEVNULL
    return subprocess.Popen([PROGRAM, "record", archive, source], stdout=quiet, stderr=quiet)


def missing(archive):
    return sum(int(row[3]) for row in rows("gaps", archive, CHANNEL, *DAY))


# One recorder files the day in peace. The station's torn lines make it exit with 3.
lines = run("simulate", CHANNEL, *DAY).splitlines(keepends=True)
with open("day", "wb") as out:
    out.writelines(lines)
assert start("calm", "day").wait() == 3

# It has the ground's true motion wherever it has anything, and holes elsewhere.
with open("perfect", "wb") as out:
    out.write(run("simulate", CHANNEL, *HOUR, "--perfect"))
run("record", "truth", "perfect")
truth = shown("truth", HOUR, CHANNEL)
assert all(value in (true, "NaN") for value, true in zip(shown("calm", HOUR, CHANNEL), truth))
assert 0 < missing("calm") < 1_000_000
status = os.stat(f"calm/{SAMPLES}")
assert status.st_blocks * 512 < status.st_size - missing("calm") * 8

# The copy that follows a kill keeps the whole day. Only one packet is sent again, since sending them
# all would put back whatever the copy lost.
shutil.copytree("calm", "renewed")
for leftover in ["2027-01-05.unsynced", "2027-01-05.samples.copy"]:
    open(f"renewed/{CHANNEL}/{leftover}", "w").close()
with open("repeat", "wb") as out:
    out.write(lines[0])
run("record", "renewed", "repeat")
assert sorted(os.listdir(f"renewed/{CHANNEL}")) == [f"2027-01-05.{end}" for end in ["agreed", "losers", "samples"]]
assert filecmp.cmp(f"calm/{SAMPLES}", f"renewed/{SAMPLES}", shallow=False)
assert os.stat(f"renewed/{SAMPLES}").st_blocks * 512 < status.st_size - missing("calm") * 8
shutil.rmtree("renewed")

# Three more get the same packets in other orders, and are killed again and again.
sources = ["a", "b", "c"]
for source in sources:
    with open(source, "wb") as out:
        out.writelines(rng.sample(lines, len(lines) // 2) if source != "a" else reversed(lines))

os.mkdir("rough")
still_missing = 8_640_000
for turn in range(8):
    recorders = [start("rough", source) for source in sources]
    try:
        if turn % 2:
            missing("rough")
        time.sleep(rng.uniform(0.02, 0.2) * (turn + 1))
    finally:
        for recorder in recorders:
            recorder.kill()
            recorder.wait()

    # Each sample is one that the station sent, with or without its spike, and none has gone.
    for value, true in zip(shown("rough", HOUR, CHANNEL), truth):
        assert value in (true, "NaN") or int(value) == int(true) + 30_000
    was_missing, still_missing = still_missing, missing("rough")
    assert still_missing <= was_missing

# Left to finish, they make the very same file, and the same review.
for recorder in [start("rough", source) for source in sources]:
    assert recorder.wait() == 3
assert filecmp.cmp(f"calm/{SAMPLES}", f"rough/{SAMPLES}", shallow=False)
assert run("conflicts", "rough", *DAY) == run("conflicts", "calm", *DAY)
assert run("conflicts", "calm", *DAY).count(b"\n") > 1000
assert run("extract", "rough", CHANNEL, *DAY).count(b",NaN\n") == missing("calm")
status = os.stat(f"rough/{SAMPLES}")
assert status.st_blocks * 512 < status.st_size - missing("calm") * 8
