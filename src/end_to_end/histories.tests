// Generated histories of packets and withdrawals, compared with the model.
import server/scenarios { CommandResult, run_command }
import ./helpers { expect_output, fingerprint_of, record, with_tool }
import ./model {
  Ban, FewRevisions, History, Sent, answers, model_answers, model_overview, model_receipt,
  model_window,
}

type Second = Int where 0 <= it <= 12

test "every query agrees with a model that ignores the order of arrival" (
  history: History,
  a: Second,
  b: Second,
) with scenarios {
  with_tool(() => {
    var input = ""
    for sent in history {
      input.add(sent.line())
      if sent.ends_run { record(replace(edit input, "")) }
    }

    record(input)
    stderr = if history.is_empty() { "seismic: \"A@1\" has never reported\n" } else { "" }

    // These are all of it, just the second day, and any part.
    for (from, to) in [(0, 12), (3, 12), (min(a, b), max(a, b))] {
      expect answers(from, to) == model_answers(history, from, to)
      expect run_command("extract quakes A@1 {model_window(from, to)} --every 2")
        == CommandResult { stdout: model_overview(history, from, to, 2), stderr }
    }
  })
}

// A `Pick` chooses among the packets of the history, or the withdrawals so far.
type Pick = Int where 0 <= it < 8
type Early = Int where 0 <= it <= 4
type FewSeconds = Int where 1 <= it <= 5

type Step =
  | send(Pick)
  | withdraw(from: Early, extra: Pick, revision: FewRevisions?, packet: Pick?)
  | restore(Pick)

type Steps = List<Step> where it.size <= 8

test "packets, withdrawals and restores agree with the model, in any order" (
  history: [Sent; 8],
  sent_first: Pick,
  steps: Steps,
  seconds: FewSeconds,
) with scenarios {
  with_tool(() => {
    var arrived = copy history[..sent_first + 1], bans = List<Ban>()
    record(arrived.map(sent => sent.line()).join(""))
    for step in steps {
      match step {
        :send(pick) => {
          record(history[pick].line())
          arrived.push(history[pick])
        }
        :withdraw(from, extra, revision, pick) => {
          fingerprint = pick.map(chosen => fingerprint_of(history[chosen].line()))
          bans.push(Ban { from, to: from + extra + 1, revision, packet: fingerprint })
          var asked = "{model_window(from, from + extra + 1)} --reason bad"
          if revision is some(given) { asked.add(" --revision {given}") }
          if fingerprint is some(given) { asked.add(" --packet {given}") }
          expect run_command("withdraw quakes A@1 {asked}") == model_receipt(arrived, bans)
        }
        :restore(pick) => if not bans.is_empty() {
          expect run_command("restore quakes A@1 {pick % bans.size + 1}").exit_code == 0
          bans[pick % bans.size].is_active = false
        }
      }
    }

    for (from, to) in [(0, 12), (2, 5)] {
      expect answers(from, to) == model_answers(arrived, from, to, bans)
      asked = "extract quakes A@1 {model_window(from, to)} --every {seconds}"
      expect_output(asked, model_overview(arrived, from, to, seconds, bans))
      expect_output("{asked} --raw", model_overview(arrived, from, to, seconds))
    }

    expect answers(0, 12, "--raw") == model_answers(arrived, 0, 12)
    for number in 1..=bans.size {
      expect run_command("restore quakes A@1 {number}").exit_code == 0
    }

    expect answers(0, 12) == model_answers(arrived, 0, 12)
  })
}
