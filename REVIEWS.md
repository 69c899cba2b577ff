# Reviews

## 2027-01-06, at 60640b9

Two bugs. One stops a recorder and loses a packet, and the other costs only time. I saw no panic,
and no wrong answer from an undamaged archive.

### Bug: a pipe that's made anew just as the recorder starts stops it, and loses a packet

**Input.** A station sends a packet as soon as the recorder lets it in, and then makes its pipe anew.
It's a race, so this keeps both on one core.

    python3 - <<'END'
    import os, subprocess, time
    os.sched_setaffinity(0, {min(os.sched_getaffinity(0))})
    os.mkfifo("p")
    recorder = subprocess.Popen(["timeout", "3", "tmp/main", "record", "q", "p"])
    with open("p", "wb", buffering=0) as station:
        station.write(b"$ALPS.HHZ@1 2027-01-05T10:00:00Z 0 12 0 -7*b0b03051\n")
        os.remove("p")
        time.sleep(0.05)
        os.mkfifo("p")
    print("exit", recorder.wait())
    END
    tmp/main extract q ALPS.HHZ@1 --from 2027-01-05T10:00:00Z --to 2027-01-05T10:00:03Z

**The right answer** is 12, 0 and -7, from a recorder that listens until it's stopped. NOTES.md says
that it reads the old pipe until its writers leave, and then moves to the next one of that name.

**What it did.** In 20 runs of 20, it printed `"p": no such file or folder` and exited with 1. The
station got no error, and its three samples are `NaN`. On four cores that happened in 1 run of 40,
and in 22 of 160 with 16 running at once.

If the pipe is made anew with no pause, and the packet goes to the new one, it can fail another way.
In 9 runs of 160, with 16 at once, the recorder filed the packet and exited with 0, as if it had been
given `--once`. In one more it exited with 1, and left the station waiting.

**This can turn the gate red.** The case `(0, ':')` of test/waiting_writer.py makes its pipe anew at
that moment, and failed once in CI with "the station ended with 124". The test is right, but seldom
meets the race: it passed 40 runs of 40 here.

### Bug: `conflicts` takes minutes on a corrected day at a high rate

**Input.** A day at 1,000 Hz, and a correction of all of it. It needs about 4 GB of disk.

    python3 - <<'END' | tmp/main record q -
    import zlib
    for revision, value in (0, 5), (1, 7):
        for s in range(86400):
            time = f"2027-01-05T{s // 3600:02}:{s // 60 % 60:02}:{s % 60:02}Z"
            body = f"A@1000 {time} {revision}" + f" {value}" * 1000
            print(f"${body}*{zlib.crc32(body.encode()):08x}")
    END
    tmp/main conflicts q --from 2027-01-05 --to 2027-01-06 | cksum

**The right answer** is these rows in under a minute, since the program can do that. After this
withdrawal, which covers no reading, the same query takes 57 s and has the same checksum:

    tmp/main withdraw q A@1000 --from 2027-01-05 --to 2027-01-05T00:00:01Z --revision 9 --reason x

**What it did.** It took 206 s, and the time grows much faster than the number of rows. Rates go up
to 10,000 Hz, which I didn't run. Each time is of one run, and only the last row went through `cksum`.

| Rate | Rows | As recorded | After that withdrawal |
|-|-|-|-|
| 100 Hz | 8.6 million | 7 s | 6 s |
| 200 Hz | 17 million | 19 s | 9 s |
| 500 Hz | 43 million | 65 s | 22 s |
| 1,000 Hz | 86 million | 206 s | 57 s |

### For the owner to decide

Each of these looks deliberate, or is a named gap, but could hurt. The worst is first.

1. **A log that's cut short loses readings without a warning.** Send one sample time as 0, 500 and 9,
   in revisions 0, 1 and 2, and cut the last byte off `.losers`, as a copy that's interrupted might.
   `conflicts` no longer lists the 500. Withdraw revision 2, and `extract` shows 0 in place of 500.
   All exit with 0. A log that's emptied, zeroed or deleted is as silent, and so is `.agreed`. A test
   asks that a torn end not count as damage, since a power cut can leave one. Should it warn?
2. **`withdraw --packet` can hide a sound packet too.** In the `--perfect` day of `ALPS.HHZ@100` on
   2027-01-05, 473 of 86,400 packets share a fingerprint with another. `--packet fdb7c3` over that day
   hides both 00:01:16 and 02:20:05, and only the count of 200 hints at it. A narrow window avoids it.
3. **An option that's given twice keeps only its last value.** `withdraw --revision 2 --revision 1`
   exits with 0 and leaves revision 2 showing. The same goes for `--packet`. Should it be refused?
4. **`--every` hides a tremor in an interval that lacks one sample.** 59 samples of a minute at 1 Hz,
   with a swing of 9,000, print as `NaN`. This is the open question in NOTES.md.
5. **A `withdrawals` file that's deleted, or left out of a copy,** brings every withdrawn reading back,
   with exit code 0. One that's emptied or cut is caught.
6. **A stop loses a whole pipeful from a station that's sending flat out.** In 4 runs of 4, 256 packets
   that the pipe had taken were neither filed nor refused. The station only gets an error for the next
   one, so it has to send those again too. NOTES.md calls this "the instant before" the pipe closes.
7. **A stuck clock takes much memory.** With a day's 86,400 packets at 100 Hz all stamped alike,
   `conflicts` takes 1 GB. Withdrawing them takes 665 MB, and so does `extract --every` afterward.
8. **Each wide withdrawal slows its day.** After 100 of them, each for one packet but with the whole
   day as its window, `--every` at 100 Hz takes 2.8 s in place of 0.2 s. Making them took 4 minutes.

These are still so, but the owner has said that they need no change:
- A damaged slot takes the next packet, even one that had lost.
- Holes are read, so `gaps` takes 46 s over 30 days at 1,000 Hz that have one late sample each.
- An archive that's moved goes on being written in its new place.
- A lock that's held stalls every channel, and after 30 s a stop drops what's waiting.

### What I tried that held

- 600 random histories of packets, repeats, withdrawals, restores and recoveries, against a model of
  my own. They had nine rates from 1 to 10,000 Hz, ties, extreme values, midnights and dates before
  1970. `extract`, `--every`, `gaps`, `conflicts`, `--raw` and the counts of `withdraw` all agreed.
- The years 0 and 9999, leap seconds, empty windows, each edge of `--every`, and odd reasons and paths.
- The samples, both logs and the withdrawals, each cut, emptied, zeroed, deleted, or replaced by a
  link, a pipe or a folder. Apart from 1 and 5, each was reported or read as missing.
- Pipes that were made anew after the recorder had started, or reached through links that changed,
  200 pipes at once, and `nohup`.
- Three recorders, killed 25 times beside a reader, with a withdrawal active.
- README.md's examples, a copy with its holes filled in, and `extract` piped into `record`.

## 2027-01-06, a second look, at e318a12

The program is the same as above, so all of that stands, and I looked elsewhere. Two more bugs. One
loses packets, and the other is a missing message.

### Bug: a recorder that fails to start loses the packet of a station that was waiting

**Input.** A station waits for a recorder, which is started with a later source misspelled, and then
started properly.

    mkfifo alps coast
    (echo '$ALPS.HHZ@1 2027-01-05T10:00:00Z 0 12 0 -7*b0b03051' > alps; echo "station: $?") &
    sleep 1
    tmp/main record q alps caost
    timeout 2 tmp/main record q alps coast
    tmp/main extract q ALPS.HHZ@1 --from 2027-01-05T10:00:00Z --to 2027-01-05T10:00:03Z

**The right answer** is 12, 0 and -7, as it is without the misspelled command. That command should
exit with 1, but either leave the station waiting for the next recorder, or file what it sent. When
the bad source is a folder, as in `record q alps .`, it does file the packet before it fails.

**What it did.** In 20 runs of 20 on four cores, the station was let in and ended with 0, and its
three samples are `NaN`. The first recorder said only `"caost": no such file or folder`, and the
second filed nothing. So nobody is told that `alps` lost anything.

The same happened in 20 runs of 20 when the later source was a pipe that another recorder had. On
one core the station was killed by SIGPIPE instead, in 20 of 20. NOTES.md allows for a loss in the
instant before a pipe is closed, but this station was waiting before the recorder began, and needs
no bad luck. Unlike in the first review's race, no pipe is removed or made anew.

### Small bug: the recorder doesn't say that an idle pipe has been removed

**Input.**

    mkfifo p
    (sleep 0.5; rm p) &
    timeout 4 tmp/main record q p

**The right answer** is "the pipe is gone" on standard error. NOTES.md says "If a named pipe is
removed or made anew, the recorder says so", and no station can reach this one any more.

**What it did.** It printed only its closing counts. The message does come once something else has
taken the name, and a new pipe is then read.

### For the owner to decide

These go on from the list above. The worst is first.

9. **A stop can drop a backlog with no lock held, and a sound disk.** 300 stations each sent one
   short packet for each of 365 days, and left without error. At SIGTERM the recorder ran out its
   30 s, having made 60,117 of the 109,500 files. It said that its time had run out, but gave no
   counts, and not what to send again. With 30 stations it filed everything in 4 s.
10. **A clock that sits halfway between samples spoils every row of `--every`.** Send an hour at
    100 Hz, in packets of a second stamped in turn at .004999 and .005001. Every sample was sent, yet
    there are 1,800 gaps and 1,799 conflicts, and all 60 rows of `--every 60` are `NaN`. That's rule 2
    meeting the open question in NOTES.md.
11. **A standard error that nobody reads stalls every station.** With it on a pipe that isn't being
    read, as under a pager, 2,000 bad lines from one station held up another's sound packet until the
    stop. Nor is the log limited: 10 MB of `yes` from one station made 364 MB of refusals.
12. **`record` has all its files open at once.** Given a day as 1,440 files under `ulimit -n 1024`,
    it files nothing, and says that too many files are open. Only the hard limit matters. With a
    limit of 20,000, it took 8,640 files and failed on 25,000.
13. **One station's files pass for another's.** Copy the folder `A@1` to `B@1`, and `extract` gives
    A's samples as B's, with exit code 0. Copied to `A@2`, they're reported as damaged.

### What I tried that held

- Timestamps with offsets, in lower case, with 13 decimal places, with no zone, and with offsets that
  leave the years 0 to 9999. Samples such as `+5`, `-0`, `007`, `1e3`, and just outside 32 bits.
- CRLF, CR, no line ends, a byte order mark, NULs between packets, and a line of 1 MiB and one more.
- As sources: `<(command)`, `/dev/stdin`, a pipe whose writer had left, a closed standard input, and
  one pipe named twice. A pipe whose whole folder was made anew.
- A closed or full standard error, an archive behind a link, the modes of its files under umask 002,
  and stray names in it that look like days or aren't UTF-8.
- A write that fails at `ulimit -f`, and then the same packets again: the samples and conflicts were
  those of an undisturbed run. Recovering a sparse day at 10,000 Hz took 12 s, and kept its holes.
- Up to eight busy `gaps` or `conflicts` on a channel, which held up its recorder by 0.4 s at most.
- The unreliable simulator against `--perfect`, at five rates, with extreme seeds, and in the years
  0, 1969 and 9999. Every sample that was filed agreed.
