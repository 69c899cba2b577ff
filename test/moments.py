#!/usr/bin/env python3
"""Makes a pipe anew, or stops the recorder, at each moment of its start. No packet may be lost.

The recorder is traced, and held at each system call. So a station can send the instant that it's let in.
"""
import concurrent.futures
import contextlib
import ctypes
import itertools
import multiprocessing
import os
import signal
import subprocess
import sys
import tempfile
import time

from helpers import PROGRAM, filed, packet

QUIET = {"stdout": subprocess.DEVNULL, "stderr": subprocess.DEVNULL}
TOP = os.getcwd()


def try_send(second):
    try:
        writer = os.open("p", os.O_WRONLY | os.O_NONBLOCK)
    except OSError:
        return False
    os.write(writer, packet(second))
    os.close(writer)
    return True


def ptrace(request, pid=0):
    if ctypes.CDLL(None).ptrace(*map(ctypes.c_long, [request, pid, 0, 0])) != 0:
        raise OSError("ptrace failed")


TRACEME, DETACH, SYSCALL = 0, 17, 24


def step(recorder):
    """Lets a traced recorder make one system call."""
    for _ in ["entry", "exit"]:
        ptrace(SYSCALL, recorder.pid)
        assert os.WIFSTOPPED(os.waitpid(recorder.pid, 0)[1]), "the recorder exited"


@contextlib.contextmanager
def held_at(moment):
    """Yields a recorder that's that many calls past making its archive, and what has been sent to it."""
    os.chdir(tempfile.mkdtemp(dir=TOP))
    for name in ["p", "other"]:
        os.mkfifo(name)
    recorder = subprocess.Popen([PROGRAM, "record", "q", "p", "other"], preexec_fn=lambda: ptrace(TRACEME), **QUIET)
    try:
        os.waitpid(recorder.pid, 0)
        while not os.path.exists("q"):
            step(recorder)
        sent = []
        for _ in range(moment):
            if has_started():
                break
            step(recorder)
            if not sent and try_send(0):
                sent.append(0)
        yield recorder, sent
    finally:
        recorder.kill()
        recorder.wait()


def has_started():
    return os.path.exists("q/A@1/2027-01-05.samples")


def wait_until(is_done, recorder):
    deadline = time.monotonic() + 30
    while not is_done():
        assert recorder.poll() is None, "the recorder exited"
        assert time.monotonic() < deadline, "a packet was lost"
        time.sleep(0.05)


def expect_still_listening(recorder, sent):
    wait_until(lambda: filed("q") == sent, recorder)
    wait_until(lambda: try_send(2), recorder)
    wait_until(lambda: filed("q") == [*sent, 2], recorder)


def replace(moment):
    with held_at(moment) as (recorder, sent):
        os.mkfifo("new")
        os.rename("new", "p")
        deadline = time.monotonic() + 30
        while not try_send(1):
            assert time.monotonic() < deadline, "nobody reads the new pipe"
            step(recorder)
        ptrace(DETACH, recorder.pid)
        expect_still_listening(recorder, [*sent, 1])


def remove(moment):
    with held_at(moment) as (recorder, sent):
        if not os.path.exists("q/.pipes") and not sent:
            return  # The recorder may not have seen the pipe yet, and fails if it was never there.
        os.remove("p")
        ptrace(DETACH, recorder.pid)
        time.sleep(0.05)
        os.mkfifo("p")
        wait_until(lambda: try_send(1), recorder)
        expect_still_listening(recorder, [*sent, 1])


def renew_both(moment):
    """A new pipe can get the inode of either old one, unless that's open."""
    with held_at(moment) as (recorder, sent):
        for name in ["p", "other"]:
            os.remove(name)
        for name in ["p", "other"] if moment % 2 else ["other", "p"]:
            os.mkfifo(name)
        ptrace(DETACH, recorder.pid)
        wait_until(lambda: try_send(1), recorder)
        expect_still_listening(recorder, [*sent, 1])


def stop(moment):
    with held_at(moment) as (recorder, sent):
        recorder.terminate()
        with contextlib.suppress(OSError):  # The signal may have ended it already.
            ptrace(DETACH, recorder.pid)
        assert recorder.wait(timeout=30) == -signal.SIGTERM
        assert filed("q") == sent, "a packet was lost"


def race(_):
    """Untraced, but on one core, where the station usually runs as soon as it's let in."""
    signal.alarm(100)  # Opening the pipe would wait forever for a recorder that has died.
    os.sched_setaffinity(0, {min(os.sched_getaffinity(0))})
    os.chdir(tempfile.mkdtemp(dir=TOP))
    os.mkfifo("p")
    recorder = subprocess.Popen(["timeout", "100", PROGRAM, "record", "q", "p"], **QUIET)
    try:
        with open("p", "wb", buffering=0) as station:
            station.write(packet(0))
            os.remove("p")
            time.sleep(0.05)
            os.mkfifo("p")
        expect_still_listening(recorder, [0])
    finally:
        recorder.terminate()
        recorder.wait()


def run_all(cases, at_once):
    with concurrent.futures.ProcessPoolExecutor(at_once, multiprocessing.get_context("fork")) as pool:
        outcomes = {(event.__name__, number): pool.submit(event, number) for event, number in cases}
    return {case: outcome.exception() for case, outcome in outcomes.items() if outcome.exception()}


failures = run_all([(race, number) for number in range(10)], 1)
try:
    subprocess.run(["true"], preexec_fn=lambda: (ptrace(TRACEME), os._exit(0)))
except subprocess.SubprocessError:
    assert not failures, failures
    with open(os.environ["SKIP_FILE"], "w") as reason:
        reason.write("this machine doesn't let a process trace its child")
    sys.exit()

with held_at(0) as (recorder, _):
    is_sent = False
    for count in itertools.count(1):
        step(recorder)
        is_sent = is_sent or try_send(0)
        if has_started():
            break

failures |= run_all(itertools.product([replace, remove, renew_both, stop], range(count)), 12)
assert not failures, f"{len(failures)} failed, in {count} moments: {failures}"
