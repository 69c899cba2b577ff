// Days that are blocked, and channels that can't be read.
import server/scenarios {
  CommandResult, power_loss, read_file_bytes, remove_file, run_command, set_disk_fault,
  start_command, wait, write_file,
}
import /src/conflicts
import /src/gaps
import ./helpers {
  Obstacle, alps_packet, at, coast_packet, damage, damage_report, expect_output, four_seconds,
  ledger_path, packet, record, record_past_a_blocked_day, record_two_days, samples_file, seal,
  values, window, with_tool, withdrawal,
}
import ./model { History, answers, model_answers, said_about }

test "a file in place of a channel's folder costs the other channels nothing" with scenarios {
  with_tool(() => {
    write_file("q/BAD@1", "in the way\n")
    input = alps_packet + "$BAD@1 2027-01-05T10:00:00Z 0 5 6*d75a3611\n" + coast_packet
    expect run_command("record q -", input: input) == CommandResult {
      exit_code: 1,
      stdout: "packets filed: 2, refused: 1, new samples: 5, conflicts: 0\n",
      stderr: "seismic: refused the packet of BAD@1 at 2027-01-05T10:00:00Z: "
        + "\"q/BAD@1\": it isn't a folder\n",
    }

    expect_output(
      "extract q COAST@1 {four_seconds}",
      """
        time,value
        2027-01-05T10:00:00.000Z,7
        2027-01-05T10:00:01.000Z,0
        2027-01-05T10:00:02.000Z,9
        2027-01-05T10:00:03.000Z,NaN

        """,
    )
  })
}

test "a packet that's partly in a blocked day is refused, and its other part is filed"
    with scenarios {
  with_tool(() => {
    result = record_past_a_blocked_day()
    expect result.exit_code == 1
    expect result.stdout == "packets filed: 4, refused: 2, new samples: 8, conflicts: 1\n"
    expect result.stderr.contains(
      "BAD@1 at 2027-01-05T23:59:58Z: \"q/BAD@1/2027-01-05.samples\": it's a folder\n"
    )
    expect_output(
      "extract q BAD@1 --from 2027-01-06 --to 2027-01-06T00:00:04Z",
      """
        time,value
        2027-01-06T00:00:00.000Z,3
        2027-01-06T00:00:01.000Z,4
        2027-01-06T00:00:02.000Z,NaN
        2027-01-06T00:00:03.000Z,0

        """,
    )
  })
}

// Each packet is sent for A@1, which has one blocked day, and for B@1, which is all blocked.
test "whatever blocks a day, the rest is filed, and only that is counted" (
  history: History,
  in_day: Obstacle,
  in_channel: Obstacle,
  is_first_day: Bool,
) with scenarios {
  (blocked, free) = if is_first_day {
    ("1969-12-31", "1970-01-01")
  } else {
    ("1970-01-01", "1969-12-31")
  }

  (from, to) = if is_first_day { (3, 12) } else { (0, 3) }
  with_tool(() => {
    in_day.put("quakes/A@1/{blocked}.samples")
    in_channel.put("quakes/B@1")
    process = start_command("record quakes -")
    for sent in history {
      process.type_text(seal("B@1 {at(0)} 0 1") + sent.line())
      if sent.ends_run { wait(1s) }
    }

    process.close_input()
    expect process.wait_for_exit(1m) == if history.is_empty() { 0 } else { 1 }
    filed = history.count(sent => {
      nearest = (sent.tenths + 5) / 10
      from <= nearest and nearest + sent.values.size <= to
    })

    refused = 2 * history.size - filed
    added = List
      .filled_by(to - from, i => said_about(from + i, history))
      .count(said => not said.is_empty())
    losers = (read_file_bytes("quakes/A@1/{free}.losers")?.size else 0) / 32
    expect process.stdout()
      == "packets filed: {filed}, refused: {refused}, new samples: {added}, conflicts: {losers}\n"
    expect process.stderr().lines().size == refused
    power_loss()
    in_day.clear("quakes/A@1/{blocked}.samples")
    in_channel.clear("quakes/B@1")
    expect answers(from, to) == model_answers(history, from, to)

    record(history.map(sent => sent.line()).join(""))
    expect answers(0, 12) == model_answers(history, 0, 12)
  })
}

test "a day is filed once its obstacle is gone, and a signal still ends the recorder"
    with scenarios {
  (obstacle, name) = (each(Obstacle.all), each("quakes/A@1", samples_file))
  is_signaled = each(true, false)
  with_tool(() => {
    obstacle.put(name)
    process = start_command("record quakes -")
    process.type_text(packet(0, "1"))
    wait(1s)
    obstacle.clear(name)
    process.type_text(packet(1, "2"))
    if is_signaled { process.signal(:term) } else { process.close_input() }
    expect process.wait_for_exit(1m) == if is_signaled { 143 } else { 1 }
    expect process.stdout() == "packets filed: 1, refused: 1, new samples: 1, conflicts: 0\n"
    expect values(0, 2) == "NaN 2"
  })
}

test "a disk that's full or failing still stops a recorder" with scenarios {
  with_tool(() => {
    Obstacle.link.put("quakes/B@1")
    process = start_command("record quakes -")
    process.type_text(seal("B@1 {at(0)} 0 1") + packet(0, "1"))
    wait(1s)
    set_disk_fault(each(:full, :error))
    process.type_text(packet(1, "2 ".repeat(1000).trim()))
    expect process.wait_for_exit(1m) == 1 and process.stdout() == ""
  })
}

test "gaps and conflicts go on past a channel that they can't read" with scenarios {
  with_tool(() => {
    _ = record_past_a_blocked_day()
    stderr = "seismic: can't read BAD@1: \"q/BAD@1/2027-01-05.samples\": it's a folder\n"
    expect run_command("gaps q {four_seconds}") == CommandResult {
      exit_code: 1,
      stdout: gaps.header
        + "ALPS@1,2027-01-05T10:00:02.000Z,2027-01-05T10:00:04.000Z,2\n"
        + "COAST@1,2027-01-05T10:00:03.000Z,2027-01-05T10:00:04.000Z,1\n",
      stderr,
    }

    expect run_command("conflicts q BAD@1 COAST@1 {four_seconds}") == CommandResult {
      exit_code: 1,
      stdout: conflicts.header + "COAST@1,2027-01-05T10:00:00.000Z,8,1,0,07714a,7,0,0,d3b493\n",
      stderr,
    }
  })
}

test "whichever channel can't be read, and why, the others are listed as they were" with scenarios {
  channels = ["A@1", "B@1", "C@1"][..]
  (query, bad) = (each("gaps", "conflicts"), channels[each(0..3)])
  (obstacle, place) = (each(Obstacle.all), each("", "/1970-01-01.samples", "/1970-01-02.samples"))
  is_damaged = each(false, true)
  with_tool(() => {
    record_two_days(channels, is_damaged)
    asked = "{query} quakes --from 1970-01-01 --to 1970-01-03"
    before = run_command(asked).stdout.lines().map(row => copy row)
    obstacle.put_over("quakes/{bad}{place}")

    // The rows that it had come to are printed, and a gap that was still open isn't.
    is_late = place.contains("01-02")
    rows = before.filter(row => {
      not row.starts_with(bad) or (is_late and not row.contains("01-02"))
    })

    // A file isn't a channel unless it's named.
    is_file = obstacle is :wrong_kind and place.is_empty()
    for named in if is_file { ["A@1 B@1 C@1"][..] } else { ["A@1 B@1 C@1", ""][..] } {
      result = run_command("{asked} {named}")
      expect result.exit_code == 1 and result.stdout == rows.join("\n") + "\n"
      expect result.stderr.count("seismic: can't read {bad}: \"quakes/{bad}") == 1
      expect result.stderr.ends_with(damage_report(if is_late { 5 } else { 4 })) == is_damaged
    }
  })
}

test "conflicts goes on past a log whose samples are gone" with scenarios {
  with_tool(() => {
    record_two_days(["A@1", "B@1"], is_damaged: false)
    remove_file(samples_file)
    asked = "--from 1970-01-01 --to 1970-01-03"
    expect run_command("conflicts quakes {asked}") == CommandResult {
      exit_code: 1,
      stdout: run_command("conflicts quakes B@1 {asked}").stdout,
      stderr: "seismic: can't read A@1: \"{samples_file}\": no such file or folder\n",
    }
  })
}

test "withdrawals that can't be read fail their channel, except for recording and --raw"
    with scenarios {
  obstacle = each(none, Obstacle.link, Obstacle.wrong_kind, Obstacle.denial)
  with_tool(() => {
    record(packet(0, "1") + seal("B@1 {at(0)} 0 1") + seal("B@1 {at(0)} 1 2"))
    expect run_command(withdrawal(0, 2)).exit_code == 0
    expect run_command("withdraw quakes B@1 {window(1, 2)} --reason bad").exit_code == 0
    if obstacle is some(kind) { kind.put_over(ledger_path) } else { damage(ledger_path, 9) }

    for query in ["gaps", "conflicts", "withdrawals"][..] {
      result = run_command("{query} quakes {window(0, 3)}")
      expect result.exit_code == 1
      expect result.stderr.starts_with("seismic: can't read A@1: \"{ledger_path}\": ")
      expect_output("{query} quakes B@1 {window(0, 3)}", result.stdout)
    }

    for command in ["extract quakes A@1 {window(0, 3)}", withdrawal(0, 3), "restore quakes A@1 1"] {
      result = run_command(command)
      expect result.exit_code == 1 and result.stdout.trim_prefix("time,value\n") == ""
    }

    record(packet(0, "2 2", revision: 1))
    expect_output("extract quakes A@1 {window(1, 2)} --raw", "time,value\n{at(1)},2\n")
    expect_output("gaps quakes A@1 {window(0, 2)} --raw", gaps.header)
    expect_output("conflicts quakes A@1 {window(1, 2)} --raw", conflicts.header)
  })
}
