// Sorts a batch of packets into the files that they belong in, and merges them with what those
// files hold.
import time
import ./channels { Channel }
import ./grid { Span }
import ./packets { Packet }
import ./readings { Outcome, Reading, held_after }
import ./runs { Run }
import ./slots { Slot }

// One channel's day, which is one file.
pub data Day { channel: Channel, date: time.Date }

pub fn Day.span(self) -> Span { grid.span_of_day(@date, @channel.rate) }

// Packets that touch or overlap, and all that they cover of one day. `members` are their positions
// in the batch. A cluster has no gap in it, so writing it never fills a hole.
pub data Cluster { span: Span, members: List<Int> }

spec fn is_covered(tick: Int, member: Int, clusters: [Cluster]) -> Bool {
  any cluster in clusters { cluster.span.has(tick) and cluster.members.has(member) }
}

spec fn is_placed(tick: Int, member: Int, days: Map<Day, List<Cluster>>) -> Bool {
  any _, clusters in days { is_covered(tick, member, clusters) }
}

spec fn is_placed_whole(member: Int, batch: [Packet], days: Map<Day, List<Cluster>>) -> Bool {
  packet = batch.get(member) else return false
  every tick in packet.start..packet.start + packet.values.size { is_placed(tick, member, days) }
}

spec fn are_apart(clusters: [Cluster]) -> Bool {
  every i in 0..clusters.size {
    every j in 0..i { clusters[j].span.end < clusters[i].span.start }
  }
}

// Each cluster is within its day, and only has packets of that day's channel.
spec fn are_at_home(days: Map<Day, List<Cluster>>, batch: [Packet]) -> Bool {
  every day, clusters in days {
    every cluster in clusters {
      day.span().start <= cluster.span.start
        and cluster.span.end <= day.span().end
        and every member in cluster.members { batch.get(member)?.channel == day.channel }
    }
  }
}

// No cluster starts after this tick, except at a midnight.
spec fn have_begun_by(tick: Int, days: Map<Day, List<Cluster>>) -> Bool {
  every day, clusters in days {
    every cluster in clusters { cluster.span.start <= max(tick, day.span().start) }
  }
}

pub fn clusters_by_day(batch: [Packet]) -> Map<Day, List<Cluster>> {
  // Each value of each packet is in a cluster, of its own channel and day.
  claim every member in 0..batch.size { is_placed_whole(member, batch, result) }
  claim are_at_home(result, batch)

  // No two clusters of a file share a tick, so writing one can't undo another.
  claim every _, clusters in result { are_apart(clusters) }

  var days = Map<Day, List<Cluster>>()
  order = List.filled_by(batch.size, i => i).sorted_by(i => batch[i].start)
  for at, member in order {
    // The packets come in order, as `add_member` needs.
    invariant days.is_empty() or (at > 0 and have_begun_by(batch[order[at - 1]].start, days))

    packet = batch[member]
    var start = packet.start
    while start < packet.span().end {
      invariant every done in order[..at] { is_placed_whole(done, batch, days) }
      invariant every tick in packet.start..start { is_placed(tick, member, days) }
      invariant are_at_home(days, batch)
      invariant every _, clusters in days { are_apart(clusters) }
      invariant have_begun_by(packet.start, days)
      invariant start >= packet.start

      // Each part of a packet but the first begins at a midnight.
      invariant start == packet.start
        or start >= packet.span().end
        or start.floor_mod(86_400 * packet.channel.rate) == 0

      date =
        grid.date_of(start, packet.channel.rate) else panic("a parsed packet's ticks have dates")
      day = Day { channel: packet.channel, date }
      end = min(packet.span().end, day.span().end)
      add_member(edit days.get_or_insert(day, []), Span { start, end }, member)
      start = end
    }
  }

  days
}

// Spans have to be added in the order of their starts.
fn add_member(edit clusters: List<Cluster>, span: Span, member: Int) {
  proved require every cluster in clusters { cluster.span.start <= span.start }

  claim every tick in span.start..span.end { is_covered(tick, member, clusters) }
  claim every tick: Int {
    every other: Int {
      if is_covered(tick, other, old clusters) { is_covered(tick, other, clusters) }
    }
  }

  claim if are_apart(old clusters) { are_apart(clusters) }

  if edit clusters.last() is some(last) and span.start <= last.span.end {
    last.span.end = max(last.span.end, span.end)
    last.members.push(member)
  } else {
    clusters.push(Cluster { span, members: [member] })
  }
}

// A reading that another has outranked, whether it lost or only agreed.
pub data Outranked { tick: Int, reading: Reading }

// What merging has done. `added` counts the ticks that had no sample, and `repaired` those of them
// whose slots were damaged. `agreed` has the readings that were outranked by one of the same value,
// and `losers` the others.
pub data Changes {
  added: Int = 0,
  repaired: Int = 0,
  losers: List<Outranked> = [],
  agreed: List<Outranked> = [],
}

// How a packet's contest for a tick would end, or none if it has no value for that tick of the run.
spec fn outcome_at(run: Run, packet: Packet, tick: Int) -> Outcome? {
  if not (run.start <= tick < run.end()) { return none }
  readings.contest(run.slot_at(tick).reading(), try packet.says(tick))
}

spec fn slot_after(run: Run, packet: Packet, tick: Int) -> Slot {
  if outcome_at(run, packet, tick) is some(outcome) { return :held(outcome.winner) }
  if run.start <= tick < run.end() { run.slot_at(tick) } else { :missing }
}

// Merges the part of a packet that's within a run. Returns whether that changed the run.
pub fn merge(edit run: Run, packet: Packet, edit changes: Changes) -> Bool {
  // Each value contests its own tick, and no other tick changes.
  claim run.start == old run.start and run.bytes.size == old run.bytes.size
  claim every tick in run.start..run.end() {
    run.slot_at(tick) == slot_after(old run, packet, tick)
  }

  // Each loser is added to the list, and nothing else is.
  claim (old changes.losers).is_prefix_of(changes.losers)
  claim every tick in run.start..run.end() {
    if outcome_at(old run, packet, tick)?.loser is some(reading) {
      changes.losers.has(Outranked { tick, reading })
    }
  }

  claim every i in old changes.losers.size..changes.losers.size {
    outcome_at(old run, packet, changes.losers[i].tick)?.loser == changes.losers[i].reading
  }

  // The same goes for the readings that only agreed.
  claim (old changes.agreed).is_prefix_of(changes.agreed)
  claim every tick in run.start..run.end() {
    if outcome_at(old run, packet, tick)?.agreed is some(reading) {
      changes.agreed.has(Outranked { tick, reading })
    }
  }

  claim every i in old changes.agreed.size..changes.agreed.size {
    outcome_at(old run, packet, changes.agreed[i].tick)?.agreed == changes.agreed[i].reading
  }

  // A run that's changed won't be left unwritten.
  claim result
    or every tick in run.start..run.end() { run.slot_at(tick) == (old run).slot_at(tick) }

  var is_changed = false
  for tick in max(run.start, packet.start)..min(run.end(), packet.span().end) {
    invariant run.start == old run.start and run.bytes.size == old run.bytes.size
    invariant every other in run.start..run.end() {
      run.slot_at(other)
        == if other < tick { slot_after(old run, packet, other) } else { (old run).slot_at(other) }
    }

    invariant (old changes.losers).is_prefix_of(changes.losers)
    invariant every done in run.start..tick {
      if outcome_at(old run, packet, done)?.loser is some(reading) {
        changes.losers.has(Outranked { tick: done, reading })
      }
    }

    invariant every i in old changes.losers.size..changes.losers.size {
      outcome_at(old run, packet, changes.losers[i].tick)?.loser == changes.losers[i].reading
    }

    invariant (old changes.agreed).is_prefix_of(changes.agreed)
    invariant every done in run.start..tick {
      if outcome_at(old run, packet, done)?.agreed is some(reading) {
        changes.agreed.has(Outranked { tick: done, reading })
      }
    }

    invariant every i in old changes.agreed.size..changes.agreed.size {
      outcome_at(old run, packet, changes.agreed[i].tick)?.agreed == changes.agreed[i].reading
    }

    invariant is_changed
      or every other in run.start..run.end() { run.slot_at(other) == (old run).slot_at(other) }

    (before, outcome) = run.offer(tick, packet.reading_at(tick))
    if before != :held(outcome.winner) { is_changed = true }
    if before is not :held(_) { changes.added += 1 }
    if before is :damaged { changes.repaired += 1 }
    if outcome.loser is some(reading) { changes.losers.push(Outranked { tick, reading }) }
    if outcome.agreed is some(reading) { changes.agreed.push(Outranked { tick, reading }) }
  }

  is_changed
}

// What these packets of a batch say of a tick, in their order.
spec fn said_of(tick: Int, members: [Int], batch: [Packet]) -> [Reading] {
  last = members.last() else return []
  earlier = said_of(tick, members[..members.size - 1], batch)
  if batch.get(last) is some(packet) and packet.says(tick) is some(reading) {
    earlier + [reading]
  } else {
    earlier
  }
}

// Whether a value is its tick's sample, or else is among the losers.
spec fn is_kept(value: i32, tick: Int, run: Run, losers: [Outranked]) -> Bool {
  run.start <= tick < run.end()
    and run.slot_at(tick) is :held(winner)
    and (winner.value == value
      or any loser in losers { loser.tick == tick and loser.reading.value == value })
}

// Whether a whole reading, with its details, is its tick's sample or is on one of the lists.
spec fn is_on_record(reading: Reading, tick: Int, run: Run, changes: Changes) -> Bool {
  (run.start <= tick < run.end() and run.slot_at(tick) == :held(reading))
    or changes.losers.has(Outranked { tick, reading })
    or changes.agreed.has(Outranked { tick, reading })
}

// Merges these packets of a batch into a run. Returns whether that changed the run.
pub fn merge_all(edit run: Run, members: [Int], batch: [Packet], edit changes: Changes) -> Bool {
  claim run.start == old run.start and run.bytes.size == old run.bytes.size

  // If a tick held the winner of all that had arrived for it, it still does. That's the winner that
  // `order_is_ignored` is about, so it doesn't matter how the packets were split into batches.
  claim every earlier: List<Reading> {
    every tick in run.start..run.end() {
      if (old run).slot_at(tick).reading() == held_after(earlier) {
        run.slot_at(tick).reading() == held_after(earlier + said_of(tick, members, batch))
      }
    }
  }

  // No value is lost, whether it was in the run, in a packet or among the losers.
  claim (old changes.losers).is_prefix_of(changes.losers)
  claim every tick in run.start..run.end() {
    if (old run).slot_at(tick) is :held(held) { is_kept(held.value, tick, run, changes.losers) }
  }

  claim every member in members {
    every tick in run.start..run.end() {
      if batch[member].says(tick) is some(said) { is_kept(said.value, tick, run, changes.losers) }
    }
  }

  // Nor is any reading, since a withdrawal may leave it as the best.
  claim (old changes.agreed).is_prefix_of(changes.agreed)
  claim every tick in run.start..run.end() {
    if (old run).slot_at(tick) is :held(held) { is_on_record(held, tick, run, changes) }
  }

  claim every member in members {
    every tick in run.start..run.end() {
      if batch[member].says(tick) is some(said) { is_on_record(said, tick, run, changes) }
    }
  }

  claim result
    or every tick in run.start..run.end() { run.slot_at(tick) == (old run).slot_at(tick) }

  var is_changed = false
  for at, member in members {
    invariant run.start == old run.start and run.bytes.size == old run.bytes.size
    invariant every earlier: List<Reading> {
      every tick in run.start..run.end() {
        if (old run).slot_at(tick).reading() == held_after(earlier) {
          run.slot_at(tick).reading() == held_after(earlier + said_of(tick, members[..at], batch))
        }
      }
    }

    invariant (old changes.losers).is_prefix_of(changes.losers)
    invariant every tick in run.start..run.end() {
      if (old run).slot_at(tick) is :held(held) { is_kept(held.value, tick, run, changes.losers) }
    }

    invariant every done in members[..at] {
      0 <= done < batch.size and every tick in run.start..run.end() {
        if batch[done].says(tick) is some(said) { is_kept(said.value, tick, run, changes.losers) }
      }
    }

    invariant (old changes.agreed).is_prefix_of(changes.agreed)
    invariant every tick in run.start..run.end() {
      if (old run).slot_at(tick) is :held(held) { is_on_record(held, tick, run, changes) }
    }

    invariant every done in members[..at] {
      0 <= done < batch.size and every tick in run.start..run.end() {
        if batch[done].says(tick) is some(said) { is_on_record(said, tick, run, changes) }
      }
    }

    invariant is_changed
      or every tick in run.start..run.end() { run.slot_at(tick) == (old run).slot_at(tick) }

    if merge(edit run, batch[member], edit changes) { is_changed = true }
  }

  is_changed
}
