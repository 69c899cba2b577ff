# Notes

## Open questions
- **What do real stations send?** The spec names no packet format, so this program has one of its
  own, a line of text with a checksum. miniSEED would need a converter in front of the pipe.
- **Is a station that changes its rate still the same channel?** Here it isn't. The rate is part of
  the channel's name, as in `ALPS.HHZ@100`. Otherwise the first packet to arrive would decide what
  a file's offsets mean, and the archive would depend on the order of arrival.
- **Are rates below 1 Hz needed?** Here a rate is a whole number from 1 to 10,000 Hz.

## Rules that must always hold
1. **A dead station never looks like still ground.** A zero that was measured reads back as zero,
   and a sample that never came reads as missing, even within one disk block, and even after a copy
   has filled in the holes.
2. **Every sample is filed at its own time,** to the nearest sample, however late it comes.
3. **The order of arrival doesn't matter.** The same packets give the same archive, in any order
   and however often they're repeated.
4. **No disagreement is lost.** A value that loses to another can still be reviewed.
5. **The archive never claims a sample that it doesn't have,** wherever a recorder is killed, and a
   kill takes away nothing that was already filed.
6. **The list of gaps is exact.** It has every missing sample, and no other.
7. **Recorders and readers that share the archive don't spoil each other's work.**
