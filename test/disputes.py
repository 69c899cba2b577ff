#!/usr/bin/env python3
"""Files an hour at 100 Hz in which every sample is corrected, and looks for every value that lost."""
import os
import subprocess
import zlib

PROGRAM = os.environ["PROGRAM"]
COUNT = 360_000
MIDNIGHT = ["--from", "2027-01-05T23:30:00Z", "--to", "2027-01-06T00:30:00Z"]


def packets(revision, sign):
    """The hour crosses midnight in the middle of a packet. Sample n has the value n + 1, or minus that."""
    for first in range(0, COUNT, 7_000):
        minute, second = divmod(first // 100, 60)
        start = f"05T23:{30 + minute}" if minute < 30 else f"06T00:{minute - 30:02}"
        values = " ".join(str(sign * (n + 1)) for n in range(first, min(first + 7_000, COUNT)))
        body = f"A@100 2027-01-{start}:{second:02}Z {revision} {values}"
        yield f"${body}*{zlib.crc32(body.encode()):08x}\n"


def run(*arguments, text=""):
    done = subprocess.run([PROGRAM, *arguments], input=text, text=True, check=True, stdout=subprocess.PIPE)
    return done.stdout


wrong, right = "".join(packets(0, -1)), "".join(reversed([*packets(1, 1)]))
for archive, turns in {"corrected": [wrong, right], "stale": [right + wrong]}.items():
    for text in turns:
        summary = run("record", archive, "-", text=text)
    assert summary.endswith(f"conflicts: {COUNT}\n"), summary
    rows = [row.split(",") for row in run("conflicts", archive, *MIDNIGHT).splitlines()[1:]]
    assert [(int(row[2]), int(row[6])) for row in rows] == [(n + 1, -n - 1) for n in range(COUNT)]
    assert rows[COUNT // 2][1] == "2027-01-06T00:00:00.000Z"
