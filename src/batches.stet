// Sorts a batch of packets into the files that they belong in, and merges them with what those
// files hold.
import time
import ./channels { Channel }
import ./grid { Span }
import ./packets { Packet }
import ./readings { Reading }
import ./runs { Run }

// One channel's day, which is one file.
pub data Day { channel: Channel, date: time.Date }

pub fn Day.span(self) -> Span { grid.span_of_day(@date, @channel.rate) }

// Packets that touch or overlap, and all that they cover of one day. `members` are their positions
// in the batch. A cluster has no gap in it, so writing it never fills a hole.
pub data Cluster { span: Span, members: List<Int> }

pub fn clusters_by_day(batch: [Packet]) -> Map<Day, List<Cluster>> {
  var days = Map<Day, List<Cluster>>()
  for member in List.filled_by(batch.size, i => i).sorted_by(i => batch[i].start) {
    packet = batch[member]
    var start = packet.start
    while start < packet.span().end {
      date =
        grid.date_of(start, packet.channel.rate) else panic("a parsed packet's ticks have dates")
      day = Day { channel: packet.channel, date }
      end = min(packet.span().end, day.span().end)
      add_member(edit days.get_or_insert(day, []), Span { start, end }, member)
      start = end
    }
  }

  days
}

// Spans have to be added in the order of their starts.
fn add_member(edit clusters: List<Cluster>, span: Span, member: Int) {
  if edit clusters.last() is some(last) and span.start <= last.span.end {
    last.span.end = max(last.span.end, span.end)
    last.members.push(member)
  } else {
    clusters.push(Cluster { span, members: [member] })
  }
}

pub data Loser { tick: Int, reading: Reading }

// What merging has done. `added` counts the ticks that had no sample, and `repaired` those of them
// whose slots were damaged.
pub data Changes { added: Int = 0, repaired: Int = 0, losers: List<Loser> = [] }

// Merges the part of a packet that's within a run. Returns whether that changed the run.
pub fn merge(edit run: Run, packet: Packet, edit changes: Changes) -> Bool {
  var is_changed = false
  for tick in max(run.start, packet.start)..min(run.end(), packet.span().end) {
    (before, outcome) = run.offer(tick, packet.reading_at(tick))
    if before != :held(outcome.winner) { is_changed = true }
    if before is not :held(_) { changes.added += 1 }
    if before is :damaged { changes.repaired += 1 }
    if outcome.loser is some(reading) { changes.losers.push(Loser { tick, reading }) }
  }

  is_changed
}
