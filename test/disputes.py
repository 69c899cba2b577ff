#!/usr/bin/env python3
"""Corrects every sample of an hour at 100 Hz, and of a day, and looks for every value that lost."""
import os
import subprocess

from helpers import DAY, PROGRAM, packet, rows, run, seal

COUNT = 360_000
MIDNIGHT = ["--from", "2027-01-05T23:30:00Z", "--to", "2027-01-06T00:30:00Z"]


def packets(revision, sign):
    """The hour crosses midnight in the middle of a packet. Sample n has the value n + 1, or minus that."""
    for first in range(0, COUNT, 7_000):
        minute, second = divmod(first // 100, 60)
        start = f"05T23:{30 + minute}" if minute < 30 else f"06T00:{minute - 30:02}"
        values = " ".join(str(sign * (n + 1)) for n in range(first, min(first + 7_000, COUNT)))
        yield seal(f"A@100 2027-01-{start}:{second:02}Z {revision} {values}")


wrong, right = b"".join(packets(0, -1)), b"".join(reversed([*packets(1, 1)]))
for archive, turns in {"corrected": [wrong, right], "stale": [right + wrong]}.items():
    for data in turns:
        summary = run("record", archive, "-", data=data)
    assert summary.endswith(b"conflicts: %d\n" % COUNT), summary
    listed = list(rows("conflicts", archive, *MIDNIGHT))
    assert [(int(row[2]), int(row[6])) for row in listed] == [(n + 1, -n - 1) for n in range(COUNT)]
    assert listed[COUNT // 2][1] == "2027-01-06T00:00:00.000Z"


def bytes_read():
    """By this process, and by the children that it has waited for."""
    with open("/proc/self/io") as counts:
        return int(counts.readline().split()[1])


# A whole day has too many losers to hold at once. Its log mustn't be read again for each part.
for revision, value in (0, 5), (1, 7):
    values = f"{value} " * 99 + f"{value}"
    run("record", "day", "-", data=b"".join(packet(second, values, revision, "A@100") for second in range(86_400)))

log, samples = (os.path.getsize(f"day/A@100/2027-01-05.{ending}") for ending in ["losers", "samples"])
before = bytes_read()
with open("rows", "w") as out:
    subprocess.run([PROGRAM, "conflicts", "day", *DAY], stdout=out, check=True)
passes = (bytes_read() - before - samples) / log
assert passes < 2.1, f"the log was read {passes:.1f} times"
assert subprocess.check_output(["grep", "-c", "Z,7,1,0,......,5,0,0,", "rows"]) == b"8640000\n"
