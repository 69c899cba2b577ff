#!/usr/bin/env python3
"""However a recorder fails to start, what a waiting station sends is filed, by it or by the next."""
import atexit
import ctypes
import itertools
import os
import socket
import subprocess
import tempfile
import time

from helpers import PROGRAM, check_all, filed, holds_within, packet, run


def start(folder, script, *arguments):
    command = ["sh", "-c", script, *arguments]
    process = subprocess.Popen(command, cwd=folder, stdout=subprocess.PIPE, stderr=subprocess.PIPE, text=True)
    atexit.register(process.kill)
    return process


def record(folder, sources, max_open=100):
    return start(folder, f'ulimit -n {max_open}; exec "$0" record q {sources}', PROGRAM)


def station(folder, pipe, text, pause=0):
    """Returns a station that's waiting to be let in, and will then pause before it sends."""
    process = start(folder, 'echo; exec > "$0"; [ $2 = 0 ] || sleep $2; printf %s "$1"', pipe, text, str(pause))
    process.stdout.readline()
    time.sleep(0.2)
    return process


def expect_next_recorder_has(folder, stations, values):
    recorder, archive = record(folder, "alps coast"), f"{folder}/q"
    try:
        codes = [process.wait(timeout=30) for process in stations]
        assert not any(codes), f"the stations ended with {codes}"
        assert holds_within(20, lambda: filed(archive) == values), f"a packet was lost: {filed(archive)}"
    finally:
        recorder.kill()
        recorder.communicate()


def folder_with_pipes(*names):
    folder = tempfile.mkdtemp(dir=".")
    for name in ["alps", "coast", *names]:
        os.mkfifo(f"{folder}/{name}")
    open(f"{folder}/empty", "w").close()
    return folder


# Each fault has its sources, and what the recorder says of them.
SPARE_PIPES = [f"spare-{n}" for n in range(60)]
FAULTS = {
    "mistyped": ("caost", 'seismic: "caost": no such file or folder'),
    "below a file": ("empty/x", "isn't a folder"),
    "folder": (".", "it's a folder"),
    "socket": ("socket", '"socket"'),
    "unreadable": ("closed", "denied"),
    "taken": ("taken", "another recorder"),
    "twice": ("spare-0 spare-0", "another recorder"),
    "unreservable": ("blocked", ".pipes"),
    "many files": ("large " * 120, "too many files"),
    "many pipes": (" ".join(SPARE_PIPES), "too many files"),
}


def check_fault(fault, sources, pause):
    folder = folder_with_pipes("closed", "taken", "blocked", *SPARE_PIPES)
    os.chmod(f"{folder}/closed", 0)
    blocked = os.stat(f"{folder}/blocked")
    os.makedirs(f"{folder}/q/.pipes/{blocked.st_dev}-{blocked.st_ino}")
    with socket.socket(socket.AF_UNIX) as listener, open(f"{folder}/large", "w") as large:
        listener.bind(f"{os.path.relpath(folder)}/socket")
        large.write("\n" * 200_000)

    rival = record(folder, "taken")
    try:
        assert station(folder, "taken", "").wait(timeout=30) == 0
        stations = [station(folder, "alps", packet(0, "12 0 -7"), pause), station(folder, "coast", packet(3, 5), pause)]
        bad, message = FAULTS[fault]
        recorder = record(folder, sources.format(bad))
        counts, log = recorder.communicate(timeout=30)
        assert (recorder.returncode, counts) == (1, "") and message in log.splitlines()[-1], log
        time.sleep(2 * pause)  # A slow station that was let in mustn't be saved by a quick restart.
        expect_next_recorder_has(folder, stations, [12, 0, -7, 5])
    finally:
        rival.kill()
        rival.communicate()


def check_limit(max_open):
    """Filing these takes the most files that it can: a recovery, and then both logs."""
    folder = folder_with_pipes()
    earlier = packet(0, "1 1") + packet(0, "1 2", revision=1)
    run("record", f"{folder}/q", "-", data=earlier)
    open(f"{folder}/q/A@1/2027-01-05.unsynced", "w").close()
    stations = [station(folder, "alps", packet(0, "1 3", revision=2)), station(folder, "coast", packet(3, 5))]
    recorder = record(folder, "alps empty coast --once", max_open)
    _, log = recorder.communicate(timeout=30)
    assert recorder.returncode == 0 or (max_open < 30 and recorder.returncode == 1 and "too many files" in log), log
    expect_next_recorder_has(folder, stations, [1, 3, 5])


# Even root is to be refused the pipe that's unreadable, so its children lose the two capabilities
# that override a file's mode. Any other user has neither.
PR_CAPBSET_DROP = 24
for capability in [1, 2]:
    ctypes.CDLL(None).prctl(PR_CAPBSET_DROP, capability, 0, 0, 0)

# In the last two, it's the shell that lets a station in, before the recorder runs.
ORDERS = ["alps coast {}", "alps {} coast", "{} - coast < alps", "/dev/stdin /dev/fd/3 {} < alps 3< coast"]
cases = [(check_fault, *case) for case in itertools.product(FAULTS, ORDERS, [0, 0.2])]
cases += [(check_limit, max_open) for max_open in range(10, 32)]
check_all(cases, at_once=16)
