// Lists the values that lost, each beside the sample that was kept.
import ./archive { Archive }
import ./channels { Channel }
import ./extract { details_text, value_text }
import ./grid { Span }
import ./reviews { Conflict }

pub const header = "channel,time,kept,kept_revision,kept_shift_ns,kept_packet,"
  + "lost,lost_revision,lost_shift_ns,lost_packet\n"

fn row(channel: Channel, conflict: Conflict) -> Text {
  kept = "{value_text(conflict.kept)},{details_text(conflict.kept)}"
  lost = "{conflict.lost.value},{details_text(:held(conflict.lost))}"
  "{channel},{grid.time_text(conflict.tick, channel.rate)},{kept},{lost}\n"
}

// Counts the damaged records and slots that it meets in `damaged`.
pub fn print<E>(
  archive: Archive,
  channel: Channel,
  window: Span,
  is_raw: Bool,
  edit damaged: Int,
  add: fn([u8]) fails E,
) {
  reviews.each_conflict(
    archive,
    channel,
    window,
    is_raw,
    edit damaged,
    conflict => add(row(channel, conflict)),
  )
}
