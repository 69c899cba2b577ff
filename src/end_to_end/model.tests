// The model keeps every packet, and works out each instant from README.md's rules. The packets are
// few and close, on both sides of a midnight, so that they often overlap.
import server/scenarios { CommandResult, run_command }
import /src/conflicts
import /src/gaps
import ./helpers { fingerprint_of, overview_header, receipt, seal }

type Value = Int where -1 <= it <= 1
type Values = List<Value> where 1 <= it.size <= 4
type Tenths = Int where 0 <= it < 60
pub type FewRevisions = Int where 0 <= it <= 1
pub data Sent { tenths: Tenths, revision: FewRevisions, values: Values, ends_run: Bool }
pub type History = List<Sent> where it.size <= 8
pub data Said { value: Int, revision: Int, shift: Int, packet: Text }

pub fn model_time(second: Int, fraction: Str = "000") -> Text {
  whole = if second < 3 {
    "1969-12-31T23:59:{57 + second}"
  } else {
    "1970-01-01T00:00:0{second - 3}"
  }

  "{whole}.{fraction}Z"
}

pub fn model_window(from: Int, to: Int) -> Text {
  "--from {model_time(from)} --to {model_time(to)}"
}

pub fn Sent.line(self) -> Text {
  time = model_time(@tenths / 10, "{@tenths % 10}")
  seal("A@1 {time} {@revision} {@values.map(value => "{value}").join(" ")}")
}

fn Said.text(self) -> Text { "{@value},{@revision},{@shift},{@packet}" }

// A withdrawal, as the model keeps it.
pub data Ban { from: Int, to: Int, revision: Int?, packet: Text?, is_active: Bool = true }

fn Ban.hides(self, second: Int, said: Said) -> Bool {
  @is_active
    and @from <= second < @to
    and (@revision else said.revision) == said.revision
    and (@packet else said.packet) == said.packet
}

// The best comes first.
pub fn said_about(second: Int, history: [Sent], bans: [Ban] = []) -> List<Said> {
  history
    .filter_map(sent => {
      nearest = (sent.tenths + 5) / 10
      Said {
        value: try sent.values.get(second - nearest),
        revision: sent.revision,
        shift: (sent.tenths - nearest * 10) * 100_000_000,
        packet: fingerprint_of(sent.line()),
      }
    })
    .filter(said => not bans.any(ban => ban.hides(second, said)))
    .sorted_by(said => (said.revision, -said.shift.abs(), said.shift, said.packet[..]))
    .reversed()
}

// Returns what extract, gaps and conflicts should print for a window.
pub fn model_answers(history: [Sent], from: Int, to: Int, bans: [Ban] = []) -> List<Text> {
  var samples = "time,value,revision,shift_ns,packet\n"
  var missing: Text = gaps.header, lost: Text = conflicts.header
  for second in from..to {
    said = said_about(second, history, bans)
    samples.add("{model_time(second)},{said.first()?.text() else "NaN,,,"}\n")
    if said.is_empty()
        and (second == from or not said_about(second - 1, history, bans).is_empty()) {
      var end = second
      while end < to and said_about(end, history, bans).is_empty() { end += 1 }
      missing.add("A@1,{model_time(second)},{model_time(end)},{end - second}\n")
    }

    for value in -1..=1 {
      if said.first_where(one => one.value == value) is some(loser) and value != said[0].value {
        lost.add("A@1,{model_time(second)},{said[0].text()},{loser.text()}\n")
      }
    }
  }

  [samples, missing, lost]
}

// Returns what extract should print with `--every`.
pub fn model_overview(history: [Sent], from: Int, to: Int, seconds: Int, bans: [Ban] = []) -> Text {
  var rows: Text = overview_header
  for interval in List.filled_by(to - from, i => from + i).chunks(seconds) {
    shown = interval.filter_map(second => said_about(second, history, bans).first()?.value).sorted()
    rows.add("{model_time(interval[0])},")
    if shown.size < interval.size {
      rows.add("NaN,NaN,NaN\n")
    } else {
      (lowest, highest) = (shown[0], shown[shown.size - 1])
      rows.add("{lowest},{highest},{highest - lowest}\n")
    }
  }

  rows
}

pub fn model_receipt(history: [Sent], bans: [Ban]) -> CommandResult {
  var replaced = 0, missing = 0
  for second in 0..12 {
    was = said_about(second, history, bans[..bans.size - 1])
    now = said_about(second, history, bans)
    if was.first() == now.first() { continue }
    if now.is_empty() { missing += 1 } else { replaced += 1 }
  }

  receipt(bans.size, replaced, missing)
}

// Returns what the program prints, to compare with `model_answers`.
pub fn answers(from: Int, to: Int, options: Str = "") -> List<Text> {
  ["extract --details", "gaps", "conflicts"].map(query => {
    result = run_command("{query} quakes A@1 {options} {model_window(from, to)}")
    expect result.exit_code == 0
    result.stdout
  })
}
