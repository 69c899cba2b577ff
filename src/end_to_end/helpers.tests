// What the tests in this folder share. They run the real main on a simulated machine, mostly with
// the channel A@1 in the archive `quakes`. They use the first seconds of 1970, because every byte
// of a simulated file takes memory, even in a hole.
import crc
import file_details
import io
import system
import server/scenarios { CommandResult, main_host, read_file_bytes, run_command, write_file }
import /src/main

pub fn with_tool(scene: fn()) { scenarios.run(main.main, autostart: false, scene) }

// Expects a command to succeed, and to print this and no message.
pub fn expect_output(command: Str, stdout: Str, input: Str = "") {
  expect run_command(command, input: input) == CommandResult { stdout }
}

// Times, packets and paths

pub fn at(second: Int) -> Text { "1970-01-01T00:00:{second.zero_pad(2)}.000Z" }
pub fn window(from: Int, to: Int) -> Text { "--from {at(from)} --to {at(to)}" }

pub fn seal(body: Str) -> Text { "${body}*{crc.crc32(0, body).hex(8)}\n" }

pub fn packet(second: Int, values: Str, revision: Int = 0) -> Text {
  seal("A@1 {at(second)} {revision} {values}")
}

pub fn fingerprint_of(line: Str) -> Text { copy line.trim().last_bytes(6) }

pub const samples_file = "quakes/A@1/1970-01-01.samples"
pub const ledger_path = "quakes/A@1/withdrawals"

pub const four_seconds = "--from 2027-01-05T10:00:00Z --to 2027-01-05T10:00:04Z"
pub const alps_packet = "$ALPS@1 2027-01-05T10:00:00Z 0 1 0*327615f1\n"
pub const coast_packet = "$COAST@1 2027-01-05T10:00:00Z 0 7 0 9*fcd3b493\n"

// Commands, and what they print

pub fn record(input: Str) {
  expect run_command("record quakes -", input: input).exit_code == 0
}

// Returns just the value column.
pub fn values(from: Int, to: Int) -> Text {
  rows = run_command("extract quakes A@1 {window(from, to)}").stdout.lines()
  rows[1..].map(row => copy (row.cut(',').1 else "")).join(" ")
}

// Returns each conflict as SECOND:KEPT>LOST.
pub fn disputes() -> Text {
  rows = run_command("conflicts quakes {window(0, 10)}").stdout.lines()
  rows[1..]
    .map(row => {
      cells = row.split(',').list()
      "{cells[1][18..19]}:{cells[2]}>{cells[6]}"
    })
    .join(" ")
}

pub fn withdrawal(from: Int, to: Int, options: Str = "") -> Text {
  "withdraw quakes A@1 {window(from, to)} --reason bad {options}"
}

pub fn all_queries() -> List<Text> {
  ["extract --details", "conflicts", "withdrawals"].map(
    query => "{query} quakes A@1 {window(0, 5)}"
  )
}

pub fn receipt(number: Int, replaced: Int, missing: Int) -> CommandResult {
  CommandResult {
    stdout: "withdrawal {number}: samples replaced: {replaced}, now missing: {missing}\n",
  }
}

pub const overview_header = "time,min,max,swing\n"

pub fn damage_report(count: Int) -> Text {
  "seismic: damaged slots, which count as missing: {count}\n"
}

pub fn torn_report(log: Str) -> Text {
  "seismic: \"{log}\": dropped a damaged record, which had been cut short\n"
}

// Damage and obstacles

pub fn recorded_bytes(file: Str) -> List<u8> {
  read_file_bytes(file) else panic("it was just recorded")
}

// Flips the bit that's worth 4.
pub fn damage(file: Str, offset: Int) {
  var bytes = recorded_bytes(file)
  bytes[offset] ^= 4
  write_file(file, bytes)
}

pub fn remove_tree(name: Str) {
  main_host().run_function(() => io.remove_tree(system.any_path(name)))
}

pub type Obstacle = link | wrong_kind | denial

// Puts an obstacle where a file or a channel's folder belongs.
pub fn Obstacle.put(self, name: Str) {
  path = system.any_path(name)
  main_host().run_function(() => {
    io.make_folders(system.any_path(name.cut_last('/').0))
    match self {
      :link => file_details.make_symlink("elsewhere", path)
      :wrong_kind => if name.ends_with("@1") {
        io.save(path, "")
      } else {
        io.make_folders("{path}/x")
      }
      :denial => main_host().edit_disk(disk => disk.denied.push(name))
    }
  })
}

// Puts an obstacle where there's a file or a folder already.
pub fn Obstacle.put_over(self, name: Str) {
  if self is not :denial { remove_tree(name) }
  @put(name)
}

pub fn Obstacle.clear(self, name: Str) {
  if self is :denial {
    main_host().edit_disk(disk => disk.denied.retain(path => path != name))
  } else {
    remove_tree(name)
  }
}

// Archives that several tests start from

pub fn record_and_withdraw() {
  record(packet(0, "1 1 1") + packet(0, "2 1 2", revision: 1))
  expect run_command(withdrawal(0, 2, "--revision 1")) == receipt(1, replaced: 2, missing: 0)
}

// On each day, each channel gets gaps and a loser, whose winner may be damaged.
pub fn record_two_days(channels: [Str], is_damaged: Bool) {
  for channel in channels {
    for date in ["1970-01-01", "1970-01-02"] {
      start = "{channel} {date}T00:00:01Z"
      record(seal("{start} 0 1 1 1") + seal("{start} 1 1 2 1"))
      if is_damaged { damage("quakes/{channel}/{date}.samples", 2 * 16) }
    }
  }
}

// BAD@1 has folders in place of its files for the 5th. The fifth packet is damaged.
pub fn record_past_a_blocked_day() -> CommandResult {
  for ending in ["samples", "losers"] {
    write_file("q/BAD@1/2027-01-05.{ending}/x", "in the way\n")
  }

  input = alps_packet
    + "$BAD@1 2027-01-05T23:59:58Z 0 1 2 3 4*dcdc7601\n"
    + "$BAD@1 2027-01-06T00:00:03Z 0 0*d3bca5e6\n"
    + coast_packet
    + "$ALPS@1 2027-01-05T10:00:00Z 0 1 9*327615f1\n"
    + "$COAST@1 2027-01-05T10:00:00Z 1 8*7c07714a\n"
  run_command("record q -", input: input)
}
