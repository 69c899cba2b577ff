// Files a batch of packets in the archive, a day at a time.
import io
import ./archive { Archive }
import ./batches { Changes, Cluster, Day, Outranked }
import ./day_files { agreed_name, losers_name, marker_name, offset_of, read_run, samples_name }
import ./outranked_log
import ./obstacles { DiskFailure, has_disk_failed, is_obstacle }
import ./packets { Packet }
import ./recovery
import ./runs { Run }

spec fn is_filed(day: Day, clusters: [Cluster], batch: [Packet]) -> Bool {
  file_day(_, day, clusters, batch) returned _
}

spec fn is_blocked(day: Day) -> Bool {
  (any Archive.folder_to_write(_, channel) failed cause {
    channel == day.channel and is_obstacle(cause)
  })
    or (any file_day(_, tried, _, _) failed io.Error(cause) { tried == day and is_obstacle(cause) })
}

spec fn has_member(clusters: [Cluster], member: Int) -> Bool {
  any cluster in clusters { cluster.members.has(member) }
}

// `blocked` has the packets with a sample in a blocked day, by their positions in the batch, and
// what was in the way. The counts are of the `Changes` to the other days.
pub data Filing {
  added: Int = 0,
  repaired: Int = 0,
  losers: Int = 0,
  blocked: Map<Int, io.Error> = Map(),
}

spec fn Filing.reports(self, clusters: [Cluster]) -> Bool {
  every cluster in clusters {
    every member in cluster.members { @blocked.has(member) }
  }
}

fn Filing.block(edit self, clusters: [Cluster], cause: io.Error) {
  claim @reports(clusters)
  claim every member: Int {
    @blocked.has(member) == ((old @blocked).has(member) or has_member(clusters, member))
  }

  for cluster in clusters {
    for member in cluster.members { @blocked[member] = cause }
  }
}

// Files a batch of packets in each day that isn't blocked, and returns once that's durable.
pub fn file_batch(archive: Archive, batch: [Packet]) -> Filing {
  // A day is only left out for an obstacle of its own, and an obstacle never ends the batch.
  claim if succeeds {
    every day, clusters in batches.clusters_by_day(batch) {
      is_filed(day, clusters, batch) or is_blocked(day)
    }
  }

  claim if fails io.Error(cause) { not is_obstacle(cause) }

  // A failing disk never passes for an obstacle.
  claim if succeeds { not has_disk_failed() }

  // If a day is left out, each of its packets is reported.
  claim if succeeds {
    every day, clusters in batches.clusters_by_day(batch) {
      is_filed(day, clusters, batch) or result.reports(clusters)
    }
  }

  // No other packet is.
  claim if succeeds {
    every member, _ in result.blocked {
      any day, clusters in batches.clusters_by_day(batch) {
        is_blocked(day) and has_member(clusters, member)
      }
    }
  }

  var filing = Filing {}
  days = batches.clusters_by_day(batch)
  for day, clusters in days {
    invariant every done, its in days {
      _rest.has(done) or is_filed(done, its, batch) or filing.reports(its)
    }

    changes = file_day(
      archive.folder_to_write(day.channel),
      day,
      clusters,
      batch,
    ) catch io.Error(cause) {
      if not is_obstacle(cause) { fail cause }
      filing.block(clusters, cause)
      continue
    }

    filing.added += changes.added
    filing.repaired += changes.repaired
    filing.losers += changes.losers.size
  }

  filing
}

fn file_day(folder: io.Folder, day: Day, clusters: [Cluster], batch: [Packet]) -> Changes {
  // Each cluster is merged whole into what the file has for its span.
  claim before read_run(source, _, _) { source.name == folder.name_of(samples_name(day)) }
  claim before batches.merge_all(run, _, _, _) { last read_run returned run }
  claim before save(_, _, _, _, _, _) {
    every cluster in clusters {
      any batches.merge_all(run, members, packets, _) returned _ {
        run.start == cluster.span.start
          and run.end() == cluster.span.end
          and members == cluster.members
          and packets == batch
      }
    }
  }

  // Each run that changed is saved, along with each reading that was outranked.
  claim if succeeds { save(folder, _, day, _, _, _) returned _ }
  claim before save(_, target, _, _, _, _) { target.name == folder.name_of(samples_name(day)) }
  claim before save(_, _, _, changed, saved, _) {
    every batches.merge_all(run, _, _, merged) returned is_changed {
      (not is_changed or changed.has(run))
        and merged.losers.is_prefix_of(saved.losers)
        and merged.agreed.is_prefix_of(saved.agreed)
    }
  }

  // Nothing else is saved, since any other run would write over samples that were filed.
  claim before save(_, _, _, changed, _, _) {
    every run in changed {
      any batches.merge_all(merged, _, _, _) returned _ { merged == run }
    }
  }

  claim fails DiskFailure or not has_disk_failed()

  lock = folder.lock()
  recovery.recover(folder, day)
  file = folder.open_to_write(samples_name(day))
  var changes = Changes {}, changed_runs = List<Run>()
  for cluster in clusters {
    var run = read_run(file, day, cluster.span) catch cause { fail DiskFailure { cause } }
    if batches.merge_all(edit run, cluster.members, batch, edit changes) { changed_runs.push(run) }
  }

  var torn_logs = List<Text>()
  save(folder, file, day, changed_runs, changes, edit torn_logs) catch e {
    unlock_and_warn(lock, torn_logs)
    fail e
  }

  unlock_and_warn(lock, torn_logs)
  changes
}

// A warning can block, so it waits until the lock is free.
fn unlock_and_warn(take lock: io.Lock, torn_logs: [Text]) {
  _ = take lock
  for log in torn_logs {
    Log.line("seismic: {log}: dropped a damaged record, which had been cut short")
  }
}

spec fn is_in_log(name: Str, outranked: [Outranked]) -> Bool {
  outranked.is_empty() or any outranked_log.append(log, logged) returned _ {
    log.file.name == name and logged == outranked
  }
}

spec fn is_logged(folder: io.Folder, day: Day, changes: Changes) -> Bool {
  is_in_log(folder.name_of(losers_name(day)), changes.losers)
    and is_in_log(folder.name_of(agreed_name(day)), changes.agreed)
}

spec fn is_marked(day: Day) -> Bool {
  io.Folder.open_to_write(path: marker_name(day)) returned _ and not io.Folder.remove called
}

// Adds each log whose torn end it drops to `torn_logs`, even if it goes on to fail.
fn save(
  folder: io.Folder,
  file: io.File,
  day: Day,
  changed: [Run],
  changes: Changes,
  edit torn_logs: List<Text>,
) {
  claim fails DiskFailure or not has_disk_failed()

  // A day that's blocked is given no sample and no loser, so none goes uncounted.
  claim if fails io.Error(cause) and is_obstacle(cause) {
    io.File.write_at never called and io.Appender.add never called
  }

  // No sample is written over until the readings that were outranked are durable.
  claim before io.File.write_at(_, _, _) { is_logged(folder, day, changes) }
  claim if succeeds { is_logged(folder, day, changes) }

  // Each run is written at its own time and then synced, and nothing else is written.
  claim before io.File.write_at(target, at, bytes) {
    target.name == file.name and any run in changed {
      at == offset_of(run.start, day.channel) and bytes == run.bytes
    }
  }

  claim if succeeds {
    every run in changed {
      io.File.write_at(_, offset_of(run.start, day.channel), run.bytes) returned _
    }
  }

  claim if succeeds {
    after io.File.write_at(_, _, _) returned _ { io.File.sync returned _ }
  }

  claim before io.File.sync(target) { target.name == file.name }

  // The marker is there from before the first write to any file until all are synced.
  claim before io.Folder.open_appender(_, _, _, _, _, _) { is_marked(day) }
  claim before outranked_log.append(_, _) { is_marked(day) }
  claim before io.File.write_at(_, _, _) { is_marked(day) }
  claim before io.Folder.remove(_, _, _) {
    is_logged(folder, day, changes) and (changed.is_empty() or io.File.sync returned _)
  }

  if changed.is_empty() and changes.losers.is_empty() and changes.agreed.is_empty() { return }

  // A blocked log would leave the marker behind, and the next batch would need a recovery.
  if not changes.losers.is_empty() { outranked_log.check_access(folder, losers_name(day)) }
  if not changes.agreed.is_empty() { outranked_log.check_access(folder, agreed_name(day)) }

  _ = folder.open_to_write(marker_name(day), durable: false)

  // Both logs are opened first, so that an obstacle at one leaves the other as it was.
  losers_log = outranked_log.open_for(changes.losers, folder, losers_name(day))
  agreed_log = outranked_log.open_for(changes.agreed, folder, agreed_name(day))
  if take losers_log is some(log) {
    if outranked_log.is_torn(log) { torn_logs.push(log.file.name) }
    outranked_log.append(log, changes.losers)
  }

  if take agreed_log is some(log) {
    if outranked_log.is_torn(log) { torn_logs.push(log.file.name) }
    outranked_log.append(log, changes.agreed)
  }

  {
    for run in changed { file.write_at(offset_of(run.start, day.channel), run.bytes) }
    if not changed.is_empty() { file.sync() }
  } catch cause {
    fail DiskFailure { cause }
  }

  // The day is filed by now, so an obstacle that has only just come is left to the next batch.
  folder.remove(marker_name(day), durable: false) catch e {
    if not is_obstacle(e) { fail e }
  }
}
