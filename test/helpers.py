"""What the scripts in this folder share. It has no #! line, so it isn't run as a test."""
import os
import subprocess
import zlib

PROGRAM = os.environ["PROGRAM"]
DAY = ["--from", "2027-01-05", "--to", "2027-01-06"]
HOUR = ["--from", "2027-01-05", "--to", "2027-01-05T01:00:00Z"]


def seal(body):
    return f"${body}*{zlib.crc32(body.encode()):08x}\n".encode()


def packet(second, values=None, revision=0, channel="A@1"):
    """Starts at this second of DAY. Without `values`, its one sample is that second's number."""
    clock = f"{second // 3600:02}:{second // 60 % 60:02}:{second % 60:02}"
    return seal(f"{channel} 2027-01-05T{clock}Z {revision} {second if values is None else values}")


def run(*arguments, data=b"", code=0):
    """Returns the program's output. It has to exit with `code`, so a query fails if it meets damage."""
    done = subprocess.run([PROGRAM, *arguments], input=data, capture_output=True, timeout=60)
    assert done.returncode == code, (arguments, done.returncode, done.stderr)
    return done.stdout


def rows(*query):
    """Yields the cells of each row below the header."""
    return (row.split(",") for row in run(*query).decode().splitlines()[1:])


def shown(archive, window=HOUR, channel="A@1"):
    """Returns the value that extract prints for each sample time, which may be "NaN"."""
    return [row[1] for row in rows("extract", archive, channel, *window)]


def filed(archive, channel="A@1"):
    """Returns the samples that HOUR has, as numbers."""
    return [int(value) for value in shown(archive, HOUR, channel) if value != "NaN"]
