// The recorder. Each source has a task that reads it, and one more task files what they've read.
// Whatever arrives during one write makes up the next batch, so a busy recorder syncs less often.
import queue
import system
import tasks
import ./archive { Archive }
import ./filing { Filing, file_batch }
import ./packets { Arrival, Packet }
import ./sources { Source }

// Each delivery comes from one read of at most 64 KB, so this bounds a batch's memory.
const max_waiting = 64

// What one read of a source held.
data Delivery { source: Text, arrivals: List<Arrival> }

// `blocked` counts those of the refused packets that had a sample in a blocked day.
pub data Tally {
  packets: Int = 0,
  refused: Int = 0,
  blocked: Int = 0,
  added: Int = 0,
  losers: Int = 0,
}

// Files the packets from these sources, until they've all ended or the task is canceled. What has
// been read is filed even after a cancel, or after a source has failed.
pub fn record(archive: Archive, edit sources: [Source], follows: Bool) -> Tally {
  queue.Queue<Delivery>.new(max_waiting).with_handle(deliveries => {
    (_, tally) = tasks.all(
      () => {
        read_sources(archive, edit sources, follows, deliveries) catch e {
          queue.close(deliveries)
          fail e
        }

        queue.close(deliveries)
      },
      () => tasks.uncanceled(forever, () => file_deliveries(archive, deliveries)) catch e {
        queue.close(deliveries)  // The readers may be waiting for room.
        fail e
      },
    )
    tally
  })
}

fn read_sources(
  archive: Archive,
  edit sources: [Source],
  follows: Bool,
  deliveries: concurrent fn(take queue.Request<Delivery>) -> queue.Response<Delivery>,
) {
  tasks.each(edit sources, (_, edit source) => {
    name = copy source.name
    source.read(archive, follows, arrivals => {
      tasks.uncanceled(forever, () => queue.put(deliveries, Delivery { source: name, arrivals }))
    })
  })
}

fn file_deliveries(
  archive: Archive,
  deliveries: concurrent fn(take queue.Request<Delivery>) -> queue.Response<Delivery>,
) -> Tally {
  // A batch is handed to the archive whole.
  claim before file_batch(_, filed) {
    last accepted_packets returned accepted and accepted == filed
  }

  // It's counted by what the archive says became of it.
  claim before Tally.count(_, counted, filing) {
    last file_batch(_, filed) returned outcome and filed == counted and identical(outcome, filing)
  }

  var tally = Tally {}
  while queue.pop_many(deliveries, max_waiting) is :ok(waiting) {
    batch = accepted_packets(waiting, edit tally)
    tally.count(batch, file_batch(archive, batch))
  }

  tally
}

// Also reports the packets that were blocked, and the slots that were repaired.
fn Tally.count(edit self, batch: [Packet], filing: Filing) {
  // Each packet is counted once, and as filed just if none of it was blocked.
  claim @packets - old @packets
    == range_list(0, batch.size).count(member => not filing.blocked.has(member))
  claim @packets + @refused == old @packets + old @refused + batch.size
  claim @blocked - old @blocked == @refused - old @refused

  for member, packet in batch {
    if filing.blocked.get(member) is some(cause) {
      which = "{packet.channel} at {packet.timestamp()}"
      Log.line("seismic: refused the packet of {system.unquoted_line(which)}: {cause}")
      @refused += 1
      @blocked += 1
    } else {
      @packets += 1
    }
  }

  @added += filing.added
  @losers += filing.losers
  if filing.repaired > 0 {
    slots = filing.repaired.with_noun("damaged slot", "damaged slots")
    Log.line("seismic: wrote over {system.unquoted_line(slots)}")
  }
}

// Reports the rest.
fn accepted_packets(waiting: [Delivery], edit tally: Tally) -> List<Packet> {
  // No packet that has been read is left out.
  claim every delivery in waiting {
    every arrival in delivery.arrivals {
      if arrival is :packet(packet) { result.has(packet) }
    }
  }

  var batch = List<Packet>()
  for delivery in waiting {
    for arrival in delivery.arrivals {
      match arrival {
        :packet(packet) => batch.push(packet)
        :refused(offset, refusal) => {
          Log.line(
            "seismic: {delivery.source}: refused the packet at byte {offset}: {refusal.message}"
          )
          tally.refused += 1
        }
      }
    }
  }

  batch
}
