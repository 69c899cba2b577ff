#!/usr/bin/env python3
"""Makes a pipe anew, or stops the recorder, at each moment of its start. No packet may be lost.

The recorder is traced, and held at each system call. So a station can send the instant that it's let in.
"""
import concurrent.futures
import contextlib
import ctypes
import functools
import itertools
import multiprocessing
import os
import signal
import subprocess
import sys
import tempfile
import time

from helpers import PROGRAM, check_all, filed, packet, try_send, wait_until

QUIET = {"stdout": subprocess.DEVNULL, "stderr": subprocess.DEVNULL}
TOP = os.getcwd()


def ptrace(request, pid=0):
    if ctypes.CDLL(None).ptrace(*map(ctypes.c_long, [request, pid, 0, 0])) != 0:
        raise OSError("ptrace failed")


TRACEME, DETACH, SYSCALL = 0, 17, 24


def step(recorder):
    """Lets a traced recorder make one system call."""
    for _ in ["entry", "exit"]:
        ptrace(SYSCALL, recorder.pid)
        assert os.WIFSTOPPED(os.waitpid(recorder.pid, 0)[1]), "the recorder exited"


@contextlib.contextmanager
def held_at(moment):
    """Yields a recorder that's that many calls past making its archive, and what has been sent to it."""
    os.chdir(tempfile.mkdtemp(dir=TOP))
    for name in ["p", "other"]:
        os.mkfifo(name)
    recorder = subprocess.Popen([PROGRAM, "record", "q", "p", "other"], preexec_fn=lambda: ptrace(TRACEME), **QUIET)
    try:
        os.waitpid(recorder.pid, 0)
        while not os.path.exists("q"):
            step(recorder)
        sent = []
        for _ in range(moment):
            if has_started():
                break
            step(recorder)
            if not sent and try_send("p", packet(0)):
                sent.append(0)
        yield recorder, sent
    finally:
        recorder.kill()
        recorder.wait()


def has_started():
    return os.path.exists("q/A@1/2027-01-05.samples")


def while_running(recorder, is_done):
    """Waits until something holds, and gives up at once if the recorder exits."""
    wait_until(lambda: is_done() or recorder.poll() is not None, "a packet was lost")
    assert recorder.poll() is None, "the recorder exited"


def expect_still_listening(recorder, sent):
    while_running(recorder, lambda: filed("q") == sent)
    while_running(recorder, lambda: try_send("p", packet(2)))
    while_running(recorder, lambda: filed("q") == [*sent, 2])


def replace(moment):
    with held_at(moment) as (recorder, sent):
        os.mkfifo("new")
        os.rename("new", "p")
        deadline = time.monotonic() + 30
        while not try_send("p", packet(1)):
            assert time.monotonic() < deadline, "nobody reads the new pipe"
            step(recorder)
        ptrace(DETACH, recorder.pid)
        expect_still_listening(recorder, [*sent, 1])


def remove(moment):
    with held_at(moment) as (recorder, sent):
        if not os.path.exists("q/.pipes") and not sent:
            return  # The recorder may not have seen the pipe yet, and fails if it was never there.
        os.remove("p")
        ptrace(DETACH, recorder.pid)
        time.sleep(0.05)
        os.mkfifo("p")
        while_running(recorder, lambda: try_send("p", packet(1)))
        expect_still_listening(recorder, [*sent, 1])


def renew_both(moment):
    """A new pipe can get the inode of either old one, unless that's open."""
    with held_at(moment) as (recorder, sent):
        for name in ["p", "other"]:
            os.remove(name)
        for name in ["p", "other"] if moment % 2 else ["other", "p"]:
            os.mkfifo(name)
        ptrace(DETACH, recorder.pid)
        while_running(recorder, lambda: try_send("p", packet(1)))
        expect_still_listening(recorder, [*sent, 1])


def stop(moment):
    with held_at(moment) as (recorder, sent):
        recorder.terminate()
        with contextlib.suppress(OSError):  # The signal may have ended it already.
            ptrace(DETACH, recorder.pid)
        assert recorder.wait(timeout=30) == -signal.SIGTERM
        assert filed("q") == sent, "a packet was lost"


def race(_):
    """Untraced, but on one core, where the station usually runs as soon as it's let in."""
    signal.alarm(100)  # Opening the pipe would wait forever for a recorder that has died.
    os.sched_setaffinity(0, {min(os.sched_getaffinity(0))})
    os.chdir(tempfile.mkdtemp(dir=TOP))
    os.mkfifo("p")
    recorder = subprocess.Popen(["timeout", "100", PROGRAM, "record", "q", "p"], **QUIET)
    try:
        with open("p", "wb", buffering=0) as station:
            station.write(packet(0))
            os.remove("p")
            time.sleep(0.05)
            os.mkfifo("p")
        expect_still_listening(recorder, [0])
    finally:
        recorder.terminate()
        recorder.wait()


# A case changes its working folder, and traces its recorder, so it needs a process of its own.
processes = functools.partial(concurrent.futures.ProcessPoolExecutor, mp_context=multiprocessing.get_context("fork"))
check_all([(race, number) for number in range(10)], 1, processes)
try:
    subprocess.run(["true"], preexec_fn=lambda: (ptrace(TRACEME), os._exit(0)))
except subprocess.SubprocessError:
    with open(os.environ["SKIP_FILE"], "w") as reason:
        reason.write("this machine doesn't let a process trace its child")
    sys.exit()

with held_at(0) as (recorder, _):
    is_sent = False
    for count in itertools.count(1):
        step(recorder)
        is_sent = is_sent or try_send("p", packet(0))
        if has_started():
            break

check_all([*itertools.product([replace, remove, renew_both, stop], range(count))], 12, processes)
