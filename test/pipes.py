#!/usr/bin/env python3
"""Runs the recorder on real named pipes, with writers that come and go."""
import os
import signal
import subprocess
import time

from helpers import PROGRAM, holds_within, packet, shown, start_recorder

signal.alarm(120)  # Opening a pipe would wait forever for a recorder that has died.


def send(pipe, data):
    with open(pipe, "wb") as writer:
        writer.write(data)


def values(count):
    return shown("quakes")[:count]


def wait_for(expected):
    assert holds_within(30, lambda: values(len(expected)) == expected), values(len(expected))


for name in ["north", "south", "silent"]:
    os.mkfifo(name)

recorder = start_recorder("quakes", "silent", "north", "south")
try:
    # A pipe that nobody writes to doesn't hold up the others.
    send("north", packet(2, 0))
    send("south", packet(0, 5))
    wait_for(["5", "NaN", "0"])

    # A station dies in the middle of a number, and calls again.
    send("north", packet(1, 123456)[:-13])
    send("north", packet(3, 7))
    wait_for(["5", "NaN", "0", "7"])

    rival = start_recorder("quakes", "north")
    assert rival.wait() == 1 and "another recorder" in rival.stderr.read()

    # So is one that has the pipe as its standard input.
    with open("north", "w"), open("north") as pipe:
        command = ["timeout", "10", PROGRAM, "record", "quakes", "-"]
        rival = subprocess.run(command, stdin=pipe, capture_output=True, text=True)
    assert rival.returncode == 1 and "another recorder" in rival.stderr, rival

    # Nothing is lost between one writer and the next, or in the pipe when the recorder is stopped.
    for second in range(4, 2000):
        send("north", packet(second, second))
finally:
    recorder.send_signal(signal.SIGTERM)

summary, log = recorder.communicate()
assert recorder.returncode in (-signal.SIGTERM, 143), (recorder.returncode, log)
assert summary == "packets filed: 1999, refused: 1, new samples: 1999, conflicts: 0\n", summary
assert values(2000)[4:] == [str(second) for second in range(4, 2000)]

# With --once, the recorder ends when its writer leaves.
recorder = start_recorder("quakes", "--once", "south")
send("south", packet(1, 6))
assert recorder.wait() == 0 and values(2) == ["5", "6"]

# So it does if the writer was there first and had nothing to send. Opening the other sources gives
# it time to leave.
station = subprocess.Popen(["timeout", "60", "sh", "-c", "echo; : > south"], stdout=subprocess.PIPE)
station.stdout.readline()
time.sleep(0.2)
open("empty", "w").close()
recorder = start_recorder("quakes", "--once", "south", *["empty"] * 300)
try:
    assert station.wait() == 0 and recorder.wait(timeout=20) == 0
finally:
    recorder.terminate()

# So it does for a pipe that has no name.
script = 'timeout 60 "$0" record quakes <(printf %s "$1")'
subprocess.run(["bash", "-c", script, PROGRAM, packet(2000, 9)], check=True)
assert values(2001)[-1] == "9"

# A station that calls again on a finished pipe waits for the next recorder, and loses nothing.
recorder = start_recorder("quakes", "--once", "north", "south")
send("north", packet(2001, 1))
wait_for([*values(2001), "1"])
time.sleep(0.5)
station = subprocess.Popen(["timeout", "60", "sh", "-c", 'printf %s "$0" > north', packet(2002, 2)])
time.sleep(0.5)
send("south", b"")
assert recorder.wait() == 0
recorder = start_recorder("quakes", "north")
try:
    assert station.wait() == 0
    wait_for([*values(2002), "2"])
finally:
    recorder.terminate()
    recorder.wait()

# A recorder that can't write says so and ends, though its other pipe is still silent.
limited = 'trap "" XFSZ; ulimit -f 0; exec timeout -s KILL 120 "$0" record quakes silent south'
recorder = subprocess.Popen(["sh", "-c", limited, PROGRAM], stderr=subprocess.PIPE, text=True)
send("south", packet(0, 99))
assert recorder.wait() == 1 and "2027-01-05.losers" in recorder.stderr.read()
assert values(1) == ["5"]

# One that meets a blocked day says so, and goes on listening.
os.remove("quakes/A@1/2027-01-05.losers")
os.mkdir("quakes/A@1/2027-01-05.losers")
recorder = start_recorder("quakes", "--once", "north", "south")
send("south", packet(0, 99))
assert "2027-01-05.losers" in recorder.stderr.readline() and values(1) == ["5"]
os.rmdir("quakes/A@1/2027-01-05.losers")
send("north", packet(2003, 4))
assert recorder.wait() == 1 and values(2004)[-1] == "4"
