"""What the scripts in this folder share. It has no #! line, so it isn't run as a test."""
import concurrent.futures
import fcntl
import os
import subprocess
import time
import zlib

PROGRAM = os.environ["PROGRAM"]
DAY = ["--from", "2027-01-05", "--to", "2027-01-06"]
HOUR = ["--from", "2027-01-05", "--to", "2027-01-05T01:00:00Z"]


def seal(body):
    return f"${body}*{zlib.crc32(body.encode()):08x}\n".encode()


def packet(second, values=None, revision=0, channel="A@1"):
    """Starts at this second of DAY. Without `values`, its one sample is that second's number."""
    clock = f"{second // 3600:02}:{second // 60 % 60:02}:{second % 60:02}"
    return seal(f"{channel} 2027-01-05T{clock}Z {revision} {second if values is None else values}")


def run(*arguments, data=b"", code=0):
    """Returns the program's output. It has to exit with `code`, so a query fails if it meets damage."""
    done = subprocess.run([PROGRAM, *arguments], input=data, capture_output=True, timeout=60)
    assert done.returncode == code, (arguments, done.returncode, done.stderr)
    return done.stdout


def rows(*query):
    """Yields the cells of each row below the header."""
    return (row.split(",") for row in run(*query).decode().splitlines()[1:])


def shown(archive, window=HOUR, channel="A@1"):
    """Returns the value that extract prints for each sample time, which may be "NaN"."""
    return [row[1] for row in rows("extract", archive, channel, *window)]


def filed(archive, channel="A@1"):
    """Returns the samples that HOUR has, as numbers."""
    return [int(value) for value in shown(archive, HOUR, channel) if value != "NaN"]


def start_recorder(*arguments, output=subprocess.PIPE):
    """Starts one that's killed in the end, even if the script has failed to stop it."""
    command = ["timeout", "-s", "KILL", "120", PROGRAM, "record", *arguments]
    return subprocess.Popen(command, stdout=output, stderr=output, text=True)


def try_send(pipe, data):
    """Sends without waiting, or returns False if nobody has the pipe open to read."""
    try:
        writer = os.open(pipe, os.O_WRONLY | os.O_NONBLOCK)
    except OSError:
        return False
    os.write(writer, data)
    os.close(writer)
    return True


def hold_lock(archive, mode=fcntl.LOCK_SH):
    """Keeps recorders from filing A@1, until the descriptor that this returns is closed."""
    os.makedirs(f"{archive}/A@1", exist_ok=True)
    folder = os.open(f"{archive}/A@1", os.O_RDONLY)
    fcntl.flock(folder, mode)
    return folder


def holds_within(seconds, is_done, pause=0.05):
    deadline = time.monotonic() + seconds
    while not is_done():
        if time.monotonic() > deadline:
            return False
        time.sleep(pause)
    return True


def wait_until(is_done, failure):
    assert holds_within(30, is_done), failure


def check_all(cases, at_once=None, pool=concurrent.futures.ThreadPoolExecutor):
    """A case is a function and its arguments. Runs every one, and then fails with those that did."""
    with pool(at_once or len(cases)) as workers:
        outcomes = {(check.__name__, *rest): workers.submit(check, *rest) for check, *rest in cases}
    failures = {case: outcome.exception() for case, outcome in outcomes.items() if outcome.exception()}
    assert not failures, f"{len(failures)} of {len(cases)} failed: {failures}"
