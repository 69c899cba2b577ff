// The recorder. Each source has a task that reads it, and one more task files what they've read.
// Whatever arrives during one write makes up the next batch, so a busy recorder syncs less often.
import queue
import system
import tasks
import ./archive { Archive }
import ./packets { Arrival, Packet }
import ./sources { Source }

// Each delivery comes from one read of at most 64 KB, so this bounds a batch's memory.
const max_waiting = 64

// What one read of a source held.
data Delivery { source: Text, arrivals: List<Arrival> }

pub data Tally { packets: Int = 0, refused: Int = 0, added: Int = 0, losers: Int = 0 }

// Files the packets from these sources, until they've all ended or the task is canceled. What has
// been read is filed even after a cancel, or after a source has failed.
pub fn record(archive: Archive, edit sources: [Source], follows: Bool) -> Tally {
  queue.Queue<Delivery>.new(max_waiting).with_handle(deliveries => {
    (_, tally) = tasks.all(
      () => {
        read_sources(archive, edit sources, follows, deliveries) catch e {
          queue.close(deliveries)
          fail e
        }

        queue.close(deliveries)
      },
      () => tasks.uncanceled(forever, () => file_deliveries(archive, deliveries)) catch e {
        queue.close(deliveries)  // The readers may be waiting for room.
        fail e
      },
    )
    tally
  })
}

fn read_sources(
  archive: Archive,
  edit sources: [Source],
  follows: Bool,
  deliveries: concurrent fn(take queue.Request<Delivery>) -> queue.Response<Delivery>,
) {
  tasks.each(edit sources, (_, edit source) => {
    name = copy source.name
    source.read(archive, follows, arrivals => {
      tasks.uncanceled(forever, () => queue.put(deliveries, Delivery { source: name, arrivals }))
    })
  })
}

fn file_deliveries(
  archive: Archive,
  deliveries: concurrent fn(take queue.Request<Delivery>) -> queue.Response<Delivery>,
) -> Tally {
  // A batch is handed to the archive whole.
  claim before Archive.file(_, filed) {
    last accepted_packets returned accepted and accepted == filed
  }

  var tally = Tally {}
  while queue.pop_many(deliveries, max_waiting) is :ok(waiting) {
    batch = accepted_packets(waiting, edit tally)
    changes = archive.file(batch)
    tally.packets += batch.size
    tally.added += changes.added
    tally.losers += changes.losers.size
    if changes.repaired > 0 {
      slots = changes.repaired.with_noun("damaged slot", "damaged slots")
      Log.line("seismic: wrote over {system.unquoted_line(slots)}")
    }
  }

  tally
}

// Reports the rest.
fn accepted_packets(waiting: [Delivery], edit tally: Tally) -> List<Packet> {
  // No packet that has been read is left out.
  claim every delivery in waiting {
    every arrival in delivery.arrivals {
      if arrival is :packet(packet) { result.has(packet) }
    }
  }

  var batch = List<Packet>()
  for delivery in waiting {
    for arrival in delivery.arrivals {
      match arrival {
        :packet(packet) => batch.push(packet)
        :refused(offset, refusal) => {
          Log.line(
            "seismic: {delivery.source}: refused the packet at byte {offset}: {refusal.message}"
          )
          tally.refused += 1
        }
      }
    }
  }

  batch
}
