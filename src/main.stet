// The command line. README.md describes the commands and the exit codes.
import cli
import io
import sockets
import system
import ./archive { Archive }
import ./channels { Channel }
import ./conflicts
import ./day_files
import ./extract
import ./filing
import ./gaps
import ./ledger_file { DamagedLedger }
import ./overview { IntervalSeconds }
import ./piece_reader
import ./recorder
import ./recovery
import ./reservations
import ./reviews
import ./sparse_copy
import ./startup
import ./stations
import ./windows { Instant, Window }
import ./withdrawals { Withdraw }
import ./withdrawing

// Files seismic samples by time, however late they come, and tells missing ones from zeros.
type Command =
  // file the packets from pipes or files
  | record(archive: cli.File, sources: Sources, Record)
  // print a window of samples as CSV
  | extract(archive: cli.File, channel: Channel, Window, Extract)
  // list the stretches that are missing
  | gaps(archive: cli.File, channels: List<Channel>, Window, Query)
  // list the values that lost
  | conflicts(archive: cli.File, channels: List<Channel>, Window, Query)
  // hide bad readings from the queries
  | withdraw(archive: cli.File, channel: Channel, Window, Withdraw)
  // end a withdrawal
  | restore(archive: cli.File, channel: Channel, number: Int)
  // list the withdrawals
  | withdrawals(archive: cli.File, channels: List<Channel>, Window)
  // print the packets of an unreliable station
  | simulate(channel: Channel, Simulate)

Command is cli.Cli

type Sources = List<cli.FileOrDash>
  where it.size > 0 and it.count(source => source.path() is none) <= 1,
    "needs at least one source, and - at most once"

data Record {
  once: Bool,  // stop when each pipe's writers have left, and don't wait for more
}

data Extract {
  details: Bool,               // add each sample's revision, shift and packet
  raw: Bool,                   // ignore withdrawals
  interval: IntervalSeconds?,  // print the min, max and swing of each interval of this length
}

Extract is cli.Cli { interval as "--every SECONDS" }

data Query {
  raw: Bool,  // ignore withdrawals
}

// Its window has fields of its own, since the help describes them differently.
data Simulate {
  from: Instant,  // when the station starts to measure
  to: Instant,    // when it stops
  seed: Int = 1,  // stations with the same seed feel the same tremors
  perfect: Bool,  // send every packet once, in order and on time
}

Simulate is cli.Cli { from as "--from TIME", to as "--to TIME" }

fn Simulate.window(self) -> Window { Window { from: @from, to: @to } }

fn Command.window(self) -> Window? {
  match self {
    :extract(_, _, window, _) | :withdraw(_, _, window, _) | :withdrawals(_, _, window) => window
    :gaps(_, _, window, _) | :conflicts(_, _, window, _) => window
    :simulate(_, options) => options.window()
    :record(_, _, _) | :restore(_, _, _) => none
  }
}

const failed: u8 = 1
const met_damage: u8 = 3

// How long a recorder that's told to stop may take to file what it has read.
const grace = 30s

fn run_record(path: Path, operands: [cli.FileOrDash], options: Record) -> u8 {
  target = Archive.open_or_create(path)
  var inputs = startup.prepare(operands, target)
  (tally, received) = sockets.until_signal([:int, :term, :hup], grace, () => {
    recorder.record(target, edit inputs, follows: not options.once)
  })

  Console.print(
    "packets filed: {tally.packets}, refused: {tally.refused}, new samples: {tally.added}, "
      + "conflicts: {tally.losers}"
  )
  if received is some(signal) { Signals.exit_with_signal(signal) }
  if tally.blocked > 0 { failed } else if tally.refused > 0 { met_damage } else { 0 }
}

fn run_extract(path: Path, channel: Channel, window: Window, options: Extract) -> u8 {
  if options.details and options.interval is not none {
    return refuse("--every can't be used with --details")
  }

  source = Archive.open_to_read(path)
  warn_of_unknown(source, [channel])
  span = window.span(channel.rate)
  var damaged = 0
  io.with_stdout(add => {
    if options.interval is some(seconds) {
      overview.print(source, channel, span, seconds, options.raw, edit damaged, add)
    } else {
      extract.print(source, channel, span, options.details, options.raw, edit damaged, add)
    }
  })

  report_damage(damaged)
}

// The queries that go through the channels in turn.
type Listing = gaps(is_raw: Bool) | conflicts(is_raw: Bool) | withdrawals

table header_of(listing: Listing) -> Str {
  :gaps(_)      => gaps.header
  :conflicts(_) => conflicts.header
  :withdrawals  => withdrawals.header
}

fn run_listing(listing: Listing, path: Path, named: [Channel], window: Window) -> u8 {
  // A channel that couldn't be read never passes for one that has nothing to list.
  claim if succeeds {
    result == failed
      or (gaps.print never failed
        and conflicts.print never failed
        and withdrawals.print never failed)
  }

  source = Archive.open_to_read(path)
  channels = named_or_all(source, named)
  if channels.is_empty() { return io.report(failed, "seismic: no channel has reported") }
  var damaged = 0, is_complete = true
  io.with_stdout(add => {
    add(header_of(listing))
    for channel in channels {
      if not list_channel(listing, source, channel, window, edit damaged, add) {
        is_complete = false
      }
    }
  })

  code = report_damage(damaged)
  if is_complete { code } else { failed }
}

// If the channel can't be read, this says why, and returns false. It only fails if `add` does.
fn list_channel(
  listing: Listing,
  source: Archive,
  channel: Channel,
  window: Window,
  edit damaged: Int,
  add: fn([u8]) fails io.Error,
) -> Bool {
  span = window.span(channel.rate)
  {
    match listing {
      :gaps(is_raw) =>
        gaps.print(source, channel, span, is_raw, edit damaged, row => write_row(row, add))
      :conflicts(is_raw) =>
        conflicts.print(source, channel, span, is_raw, edit damaged, row => write_row(row, add))
      :withdrawals => withdrawals.print(source, channel, span, row => write_row(row, add))
    }
  } catch cause {
    if cause is OutputLost(lost) { fail lost }
    Log.line("seismic: can't read {system.unquoted_line("{channel}")}: {cause}")
    return false
  }

  true
}

// This has a type of its own, so that it isn't taken for a channel's fault.
data OutputLost { cause: io.Error }

OutputLost is Shown {
  fn text(self) -> LogLine { "{@cause}" }
}

fn write_row(row: [u8], add: fn([u8]) fails io.Error) {
  add(row) catch cause { fail OutputLost { cause } }
}

fn run_withdraw(path: Path, channel: Channel, window: Window, options: Withdraw) -> u8 {
  claim before Console.print(_) { withdrawing.withdraw returned _ }

  scope =
    options.scope(window.span(channel.rate)) else return refuse("the window has no sample time")
  reason = options.checked_reason()
    else return refuse("--reason must have 1 to 200 characters, and no control character")
  (number, effect) = withdrawing.withdraw(Archive.open_to_edit(path), channel, scope, reason)
  Console.print(
    "withdrawal {number}: samples replaced: {effect.replaced}, now missing: {effect.now_missing}"
  )
  report_damage(effect.damaged)
}

fn run_restore(path: Path, channel: Channel, number: Int) -> u8 {
  claim before Console.print(_) { withdrawing.restore(_, channel, number) returned _ }

  withdrawing.restore(Archive.open_to_edit(path), channel, number)
  Console.print("withdrawal {number}: restored")
  0
}

fn refuse(mistake: LogLine) -> u8 { cli.report(cli.invalid("seismic", mistake)) }

fn run_simulate(channel: Channel, options: Simulate) -> u8 {
  span = options.window().span(channel.rate)

  // Each packet is a write of its own, so that stations can share a pipe.
  stations.transmit(channel, span, options.seed, options.perfect, text => io.write_stdout(text))
  0
}

fn named_or_all(source: Archive, named: [Channel]) -> List<Channel> {
  warn_of_unknown(source, named)
  if named.is_empty() { source.channels() } else { copy named }
}

// A station that has been dead from the start is all missing, but so is a misspelled one.
fn warn_of_unknown(source: Archive, named: [Channel]) {
  known = source.channels()
  for channel in named {
    if not known.has(channel) { Log.line("seismic: {channel} has never reported") }
  }
}

fn report_damage(count: Int) -> u8 {
  if count == 0 { return 0 }
  io.report(met_damage, "seismic: damaged slots, which count as missing: {count}")
}

fn run(command: Command) -> u8 {
  if command.window() is some(asked) and asked.is_backward() {
    return refuse("--from is after --to")
  }

  match command {
    :record(path, operands, options) => run_record(path.path(), operands, options)
    :extract(path, channel, window, options) => run_extract(path.path(), channel, window, options)
    :gaps(path, named, window, query) => run_listing(:gaps(query.raw), path.path(), named, window)
    :conflicts(path, named, window, query) =>
      run_listing(:conflicts(query.raw), path.path(), named, window)
    :withdraw(path, channel, window, options) => run_withdraw(path.path(), channel, window, options)
    :restore(path, channel, number) => run_restore(path.path(), channel, number)
    :withdrawals(path, named, window) => run_listing(:withdrawals, path.path(), named, window)
    :simulate(channel, options) => run_simulate(channel, options)
  }
}

// In the whole program, samples are only written by `save` and by the copy that follows a kill.
claim never uses io.File.write_at except [filing.save, sparse_copy.renew, ledger_file.save]

claim never uses files except [
  files.read,
  io.Folder.open_or_create,
  io.Folder.open_to_edit,
  io.Folder.make_folders,
  io.Folder.open_to_write,
  io.Folder.lock,
  io.Folder.sync,
  reservations.reserve,
  filing.save,
  recovery.recover,
  ledger_file.save,
]

// A day's files are only read once the lock has been taken, and only changed once it has been
// taken alone. That it's the channel's lock, and is still held, is left to the tests.
claim before io.Folder.open(_, _) inside filing.file_day,
    piece_reader.read_in_turn,
    reviews.review_in_turn {
  io.Folder.lock returned _
}

claim before day_files.read_run(_, _, _) inside filing.file_day,
    piece_reader.read_in_turn,
    reviews.review_in_turn {
  io.Folder.lock returned _
}

claim before recovery.recover(_, _) inside filing.file_day {
  io.Folder.lock(shared: false) returned _
}

claim before filing.save(_, _, _, _, _, _) inside filing.file_day {
  io.Folder.lock(shared: false) returned _ and recovery.recover returned _
}

claim before ledger_file.save(_, _) inside withdrawing.withdraw, withdrawing.restore {
  io.Folder.lock(shared: false) returned _
}

pub fn main() -> u8 {
  command = cli.read<Command>("seismic", reject_repeats: true) catch e { return cli.report(e) }
  run(command) catch e { io.report(failed, "seismic: {e}") }
}
