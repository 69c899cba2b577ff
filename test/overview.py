#!/usr/bin/env python3
"""Checks each row of a whole day's overview at 100 Hz, whose intervals cross the pieces read."""
from array import array
from datetime import datetime, timedelta

from helpers import run, seal

MINUTE, DAY, PIECE = 6000, 8_640_000, 65_536

# The values grow and change sign, so an interval's extremes are its last two samples. In the second
# half they shrink, so they're its first two. They go on for a minute past midnight.
VALUES = array("i", (min(n, DAY - n) * (400 if n % 2 else -400) for n in range(DAY + MINUTE)))


def time(tick):
    moment = datetime(2027, 1, 5) + timedelta(milliseconds=10 * tick)
    return moment.isoformat(timespec="milliseconds") + "Z"


def minute_from(start):
    return seal(f"A@100 {time(start)} 0 {' '.join(map(str, VALUES[start:start + MINUTE]))}")


def window(start, end):
    return ["day", "A@100", "--from", time(start), "--to", time(end)]


def check(start, end, seconds, withdrawn=()):
    expected = ["time,min,max,swing"]
    for first in range(start, end, 100 * seconds):
        stop = min(first + 100 * seconds, end)
        if first < 0 or stop > len(VALUES) or any(first <= tick < stop for tick in withdrawn):
            expected.append(f"{time(first)},NaN,NaN,NaN")
        else:
            low, high = min(VALUES[first:stop]), max(VALUES[first:stop])
            expected.append(f"{time(first)},{low},{high},{high - low}")
    printed = run("extract", *window(start, end), "--every", str(seconds))
    assert printed.decode().splitlines() == expected, (start, end, seconds)


run("record", "day", "-", data=b"".join(map(minute_from, range(0, len(VALUES), MINUTE))))
check(0, DAY, 60)
check(37, DAY + 2 * MINUTE, 1)
check(-365 * DAY, 365 * DAY, 86_400)

# One sample is gone from the end of a piece, and one from the start of another.
gone = [PIECE - 1, 2 * PIECE]
for tick in gone:
    run("withdraw", *window(tick, tick + 1), "--reason", "spike")
check(0, DAY + MINUTE, 7, gone)
