#!/usr/bin/env python3
"""Corrects every sample of an hour at 100 Hz, and of a day, and looks for every value that lost."""
import os
import subprocess
import zlib

PROGRAM = os.environ["PROGRAM"]
COUNT = 360_000
MIDNIGHT = ["--from", "2027-01-05T23:30:00Z", "--to", "2027-01-06T00:30:00Z"]


def packets(revision, sign):
    """The hour crosses midnight in the middle of a packet. Sample n has the value n + 1, or minus that."""
    for first in range(0, COUNT, 7_000):
        minute, second = divmod(first // 100, 60)
        start = f"05T23:{30 + minute}" if minute < 30 else f"06T00:{minute - 30:02}"
        values = " ".join(str(sign * (n + 1)) for n in range(first, min(first + 7_000, COUNT)))
        body = f"A@100 2027-01-{start}:{second:02}Z {revision} {values}"
        yield f"${body}*{zlib.crc32(body.encode()):08x}\n"


def run(*arguments, text=""):
    done = subprocess.run([PROGRAM, *arguments], input=text, text=True, check=True, stdout=subprocess.PIPE)
    return done.stdout


wrong, right = "".join(packets(0, -1)), "".join(reversed([*packets(1, 1)]))
for archive, turns in {"corrected": [wrong, right], "stale": [right + wrong]}.items():
    for text in turns:
        summary = run("record", archive, "-", text=text)
    assert summary.endswith(f"conflicts: {COUNT}\n"), summary
    rows = [row.split(",") for row in run("conflicts", archive, *MIDNIGHT).splitlines()[1:]]
    assert [(int(row[2]), int(row[6])) for row in rows] == [(n + 1, -n - 1) for n in range(COUNT)]
    assert rows[COUNT // 2][1] == "2027-01-06T00:00:00.000Z"


def bytes_read():
    """By this process, and by the children that it has waited for."""
    with open("/proc/self/io") as counts:
        return int(counts.readline().split()[1])


# A whole day has too many losers to hold at once. Its log mustn't be read again for each part.
for revision, value in (0, 5), (1, 7):
    times = (f"2027-01-05T{s // 3600:02}:{s // 60 % 60:02}:{s % 60:02}Z" for s in range(86_400))
    bodies = (f"A@100 {time} {revision}" + f" {value}" * 100 for time in times)
    run("record", "day", "-", text="".join(f"${body}*{zlib.crc32(body.encode()):08x}\n" for body in bodies))

log, samples = (os.path.getsize(f"day/A@100/2027-01-05.{ending}") for ending in ["losers", "samples"])
before = bytes_read()
with open("rows", "w") as rows:
    subprocess.run([PROGRAM, "conflicts", "day", "--from", "2027-01-05", "--to", "2027-01-06"], stdout=rows, check=True)
passes = (bytes_read() - before - samples) / log
assert passes < 2.1, f"the log was read {passes:.1f} times"
assert subprocess.check_output(["grep", "-c", "Z,7,1,0,......,5,0,0,", "rows"]) == b"8640000\n"
