#!/usr/bin/env python3
"""Withdraws a whole day at 100 Hz, and runs real withdrawals against each other and a recorder."""
import os
import re
import shutil
import subprocess
import zlib

from helpers import DAY, PROGRAM, packet, run

SECOND = ["--from", "2027-01-05", "--to", "2027-01-05T00:00:01Z"]
HIGHER = ["--revision", "1", "--reason", "faulty"]
COUNT = 8_640_000


def minute_packet(minute, revision, values):
    return packet(60 * minute, values.lstrip(), revision, "A@100")


def start(*arguments):
    command = ["timeout", "60", PROGRAM, *arguments]
    return subprocess.Popen(command, stdin=subprocess.PIPE, stdout=subprocess.PIPE)


# The correction agrees with every other sample, so both logs are needed. It comes out of order.
run("record", "day", "-", data=b"".join(minute_packet(n, 0, f" 0 {n}" * 3000) for n in range(1440)))
sound = zlib.crc32(run("extract", "day", "A@100", *DAY, "--details"))
run("record", "day", "-", data=b"".join(minute_packet(n * 77 % 1440, 1, " 0 -1" * 3000) for n in range(1440)))
receipt = run("withdraw", "day", "A@100", *DAY, *HIGHER)
assert receipt == b"withdrawal 1: samples replaced: %d, now missing: 0\n" % COUNT, receipt
assert zlib.crc32(run("extract", "day", "A@100", *DAY, "--details")) == sound
for query in ["gaps", "conflicts"]:
    assert run(query, "day", *DAY).count(b"\n") == 1
run("restore", "day", "A@100", "1")
assert run("extract", "day", "A@100", *DAY).count(b",-1\n") == COUNT // 2
shutil.rmtree("day")

# An old archive has no log of what agreed, so such a reading counts once it's sent again.
run("record", "old", "-", data=minute_packet(0, 0, " 7") + minute_packet(0, 1, " 7"))
os.remove("old/A@100/2027-01-05.agreed")
assert run("withdraw", "old", "A@100", *SECOND, *HIGHER).endswith(b"replaced: 0, now missing: 1\n")
run("record", "old", "-", data=minute_packet(0, 0, " 7"))
assert b"Z,7,0,0," in run("extract", "old", "A@100", *SECOND, "--details")

# A copy carries its withdrawals, and a pipe in their place doesn't make a query hang.
shutil.copytree("old", "copy")
assert b"Z,7,0,0," in run("extract", "copy", "A@100", *SECOND, "--details")
run("withdraw", "copy", "A@100", *SECOND, "--reason", b"not UTF-8: \xff", code=2)
os.remove("copy/A@100/withdrawals")
os.mkfifo("copy/A@100/withdrawals")
run("gaps", "copy", *SECOND, code=1)

# Twelve at once, beside a recorder, get a number each, and just one of them takes the sample.
recorder = start("record", "old", "-")
rivals = []
for minute in range(1, 13):
    recorder.stdin.write(minute_packet(minute, 0, " 1" * 6000))
    recorder.stdin.flush()
    rivals.append(start("withdraw", "old", "A@100", *SECOND, "--reason", "unplugged"))
receipts = sorted([int(n) for n in re.findall(rb"\d+", rival.communicate()[0])] for rival in rivals)
counts = recorder.communicate()[0]
assert receipts == [[number, 0, int(number == 2)] for number in range(2, 14)], receipts
assert counts == b"packets filed: 12, refused: 0, new samples: 72000, conflicts: 0\n", counts
assert run("withdrawals", "old", *DAY).count(b",active,") == 13
