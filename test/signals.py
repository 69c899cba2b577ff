#!/usr/bin/env python3
"""Stops a recorder that has fallen behind, so that what's been sent is in its queue and its pipe."""
import fcntl
import os
import signal
import subprocess
import time

from helpers import DAY, PROGRAM, hold_lock, packet, shown, wait_until

signal.alarm(120)


def padded(second):
    """A pipe is soon full of these."""
    return packet(second).rstrip().ljust(2000) + b"\n"


def fill(pipe, sent, reopens):
    """Sends packets until the pipe has stayed full for a while, and returns how many have gone."""
    writer, last_sent = os.open(pipe, os.O_WRONLY | os.O_NONBLOCK), time.monotonic()
    fcntl.fcntl(writer, fcntl.F_SETPIPE_SZ, 1 << 20)  # This is the most that Linux allows by default.
    while time.monotonic() < last_sent + 0.5:
        try:
            os.write(writer, padded(sent))
        except BlockingIOError:
            time.sleep(0.01)
            continue
        sent, last_sent = sent + 1, time.monotonic()
        if reopens:
            os.close(writer)
            time.sleep(0.001)
            writer = os.open(pipe, os.O_WRONLY | os.O_NONBLOCK)
    os.close(writer)
    return sent


def wait_for_first_sample(archive):
    wait_until(lambda: os.path.exists(f"{archive}/A@1/2027-01-05.samples"), "the recorder filed nothing")


def as_from_a_terminal():
    """Under nohup, or in the background, the recorder would be born ignoring some signals."""
    for number in [signal.SIGHUP, signal.SIGINT]:
        signal.signal(number, signal.SIG_DFL)


for number in [signal.SIGHUP, signal.SIGINT, signal.SIGTERM]:
    for reopens in [False, True]:
        archive, pipe = f"quakes-{number.name}-{reopens}", f"pipe-{number.name}-{reopens}"
        os.mkfifo(pipe)
        command = [PROGRAM, "record", archive, pipe]
        recorder = subprocess.Popen(command, stdout=subprocess.PIPE, text=True, preexec_fn=as_from_a_terminal)
        try:
            # Once this has been filed, the recorder is listening for signals.
            with open(pipe, "wb") as writer:
                writer.write(padded(0))
            wait_for_first_sample(archive)

            folder = hold_lock(archive)
            sent = fill(pipe, 1, reopens)
            recorder.send_signal(number)
            time.sleep(0.2)
            os.close(folder)
            summary, _ = recorder.communicate(timeout=40)
        finally:
            recorder.kill()

        assert recorder.returncode == -number, (number, recorder.returncode)
        assert summary == f"packets filed: {sent}, refused: 0, new samples: {sent}, conflicts: 0\n", (sent, summary)
        assert shown(archive, DAY)[: sent + 1] == [*map(str, range(sent)), "NaN"]

# On an overloaded machine the recorder only runs in short spells, and still empties its pipe.
os.mkfifo("slow")
recorder = subprocess.Popen([PROGRAM, "record", "starved", "slow"], stdout=subprocess.PIPE, text=True)
try:
    writer = os.open("slow", os.O_WRONLY)
    fcntl.fcntl(writer, fcntl.F_SETPIPE_SZ, 1 << 20)
    os.write(writer, padded(0))
    wait_for_first_sample("starved")

    recorder.send_signal(signal.SIGSTOP)
    for second in range(1, 500):
        os.write(writer, padded(second))
    recorder.terminate()
    for _ in range(15):
        recorder.send_signal(signal.SIGCONT)
        time.sleep(0.0002)
        recorder.send_signal(signal.SIGSTOP)
        time.sleep(0.12)
    recorder.send_signal(signal.SIGCONT)
    summary, _ = recorder.communicate(timeout=40)
finally:
    recorder.kill()

assert summary == "packets filed: 500, refused: 0, new samples: 500, conflicts: 0\n", summary


def stop_in_a_file(archive, text, operand):
    """Stops a recorder partway through a file, and returns how many packets it filed, and its log."""
    with open("packets", "wb") as file:
        file.write(text)
    folder = hold_lock(archive)
    with open("packets") as file:
        command = [PROGRAM, "record", archive, operand]
        recorder = subprocess.Popen(command, stdin=file, stdout=subprocess.PIPE, stderr=subprocess.PIPE, text=True)
    try:
        # It reports the torn first line once it's listening for signals.
        log = recorder.stderr.readline()
        recorder.terminate()
        time.sleep(0.2)
        os.close(folder)
        log += recorder.stderr.read()
        summary = recorder.stdout.read()
        assert recorder.wait(timeout=40) == -signal.SIGTERM
    finally:
        recorder.kill()
    return int(summary.split()[2].rstrip(",")), log.splitlines()


# Wherever a stop falls in a file, only damaged packets are refused, and the rest are filed whole or not at all.
for count in [1, 100, 20_000]:
    once = b"".join(packet(second, " ".join(["-123456789"] * count)) for second in range(0, 80_000, count))
    for operand in ["packets", "-"]:
        archive = f"from-file-{count}{operand}"
        packets, log = stop_in_a_file(archive, b"$torn\n" + once * (20_000_000 // len(once)), operand)
        assert len(log) == 1 and "at byte 0:" in log[0], (count, operand, log)
        size = min(packets * count, 80_000)
        assert shown(archive, DAY) == ["-123456789"] * size + ["NaN"] * (86_400 - size)
