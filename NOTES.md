# Notes

## Rules that must always hold
1. **A dead station never looks like still ground.** A zero that was measured reads back as zero,
   and a sample that never came reads as missing, even within one disk block, and even after a copy
   has filled in the holes. `gaps` lists every missing sample, and no other.
2. **Each sample time of a window is in exactly one row of `extract --every`,** and a row only has
   numbers if none of its samples is missing.
3. **Every sample is filed at its own time,** to the nearest sample, however late or early it comes.
4. **The order of arrival doesn't matter.** The same packets and active withdrawals give the same
   samples, gaps and conflicts, in any order and however often the packets are repeated.
5. **No disagreement is lost.** A value that loses to another can still be reviewed.
6. **The archive never claims a sample that it doesn't have,** wherever a recorder is killed. A
   packet is only counted as filed once all of it is safe, and a kill takes away nothing that was.
7. **Recorders and readers that share the archive don't spoil each other's work.**
8. **A blocked day never costs another channel or day** a sample, or a value that lost.
9. **Starting a recorder, even one that then fails to start, never costs a waiting station its
   packet.**
10. **A withdrawal hides just the readings that it covers, and destroys nothing.** Without `--raw`,
    they never show as samples, however late or often they arrive. With every withdrawal restored,
    the samples, gaps and conflicts are as if none had been made.
11. **`withdraw` and `restore` are done wholly or not at all,** and are durable before they print.
    No number is used twice in a channel.
12. **`gaps`, `conflicts` and `withdrawals` never exit with 0 after leaving out a channel** that
    they couldn't read.
13. **A log that ends partway through a record is never read as sound.** That end counts as one
    damaged record, whatever left it so.
14. **A command never succeeds while ignoring a value that was given to an option.** An option that
    takes a value is refused with exit code 2 if it's given twice, even with the same value, though
    a flag may be repeated.

## Other rules

### Channels and packets
- A channel's name has 1 to 64 letters, digits, `.`, `_` or `-`, and begins with a letter or a digit.
  Its rate is a whole number from 1 to 10,000 Hz, and is part of the name. So a station that changes
  its rate starts another channel.
- Days are UTC, from the year 0 to 9999, and have no leap seconds. A packet that's stamped in a leap
  second contests the second after it.
- A packet that's damaged, or of over 1 MiB, is refused whole. It's reported on standard error, and
  isn't kept.
- Packets that agree on a value aren't a conflict. A value that lost is listed once for its instant,
  with the best-ranked packet that had it. But each time that it's sent again, the recorder counts
  it and adds it to `.losers`. `.agreed` grows with repeats too, and nothing clears either log
  out.

### Starting a recorder
- A recorder lets no station in until it has checked every source and reserved every pipe. Each name
  has to exist, and no other recorder of the archive may have the same named pipe, by any name or as
  standard input. With a named pipe, it also needs room for eight open files beyond its sources.
  Otherwise it exits with 1, and the stations go on waiting.
- With `- < pipe` or `/dev/fd/N`, the shell lets the station in before the recorder runs. A recorder
  that can't start then files what that pipe brings within 3 s, and fails with no counts. It can't
  if the command line is wrong or the archive is unusable, so give such a pipe by its name.

### Recording
- A recorder files and syncs packets as they come. A lock that's held makes it wait, for every
  channel.
- If a named pipe is removed or made anew, even as the recorder starts, the recorder moves to the
  next pipe of that name. It first reads the old one until its writers leave, or until it's been
  replaced and they've been silent for a second. Then it says that the pipe is gone, and they get an
  error.
- A recorder closes a named pipe as soon as it's done with it, so a station that calls later waits
  for the next recorder, or gets an error. Standard input is read until its first end or a stop, but
  stays open until the recorder exits, so what's written to it in between is lost.
- A day only needs its `.losers` file when a value loses, or after a kill or a disk error. So an
  obstacle there refuses the packets that disagree, along with any of that day that arrive with
  them, and no others. The same goes for `.agreed`, and a packet that agrees with another. A folder
  that's read-only blocks no exact repeat of a packet that won.

### Stopping a recorder
- At SIGINT, SIGTERM or SIGHUP a recorder takes up to 30 s to file what's been sent, and then ends by
  that signal. If it's in the middle of a file, it leaves the rest unfiled. A disk that hangs can
  keep it longer. A second Ctrl-C ends it at once, as a kill does.
- It stops with exit code 1, and no counts, if a source can't be read, the disk is full, or a read,
  a write or a sync fails.
- A kill loses what the recorder hadn't yet written. A new sample then shows as missing, and one
  that was being corrected keeps its old value, until the packet is sent again. Meanwhile
  `conflicts` may list a value as having lost to a worse one, or to `NaN`.
- After a kill or a disk error, the next write to that day first copies its files, and needs the room.

### Damage
- A damaged slot counts as missing, and the next packet for its time takes its place. No withdrawal
  brings another reading into it, since nobody can tell whether it had a withdrawn one. A damaged
  record of a log counts as a reading that never came.
- A command only reports the damage that it meets. `conflicts` looks at the samples that have losers,
  and at the whole `.losers` file of each day in its window. It also reads `.agreed` if its window
  in that day has a loser and an active withdrawal. `extract`, `gaps` and `withdraw` read both of a
  day's logs whole if they meet a withdrawn sample in it.
- The next recorder that adds to a torn log drops the end, and says so, which changes neither its
  counts nor its exit code. After that the log reads as sound. A kill in the middle of that write
  can lose the message.

### Queries
- A long query lets recorders in as it goes, so it may show a packet that arrives meanwhile, or part
  of one. So may the counts of a long `withdraw`. A query heeds a `withdraw` or a `restore` that's
  made meanwhile in all that it hasn't yet read.
- A channel that has never reported is all missing, with a warning. With no channel named, `gaps`,
  `conflicts` and `withdrawals` cover only those that have reported.
- A plain file that's named like a channel isn't a channel. A command that names it fails, but a
  listing of all channels passes over it. Links inside the archive aren't followed.
- Only the days in the window have to be readable. If one isn't, the rows that were already printed
  stand, and there's no row for a gap that was still open or an interval that wasn't read whole.

### Withdrawals
- `withdraw` counts before it saves. If a day in its window can't be read, it exits with 1 and
  changes nothing. If it meets damage, it withdraws, and exits with 3.
- A reason's characters are Unicode code points, and the control characters are U+0000 to U+001F and
  U+007F to U+009F. A reason that isn't UTF-8 is refused.
