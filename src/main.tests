// These tests run the real main on a simulated machine.
import tasks
import unix
import server/scenarios {
  CommandResult, check_all_or_nothing, check_concurrent, power_loss, read_file_bytes, remove_file,
  run_command, set_disk_fault, start_command, wait, write_file,
}
import ./end_to_end/helpers {
  Obstacle, all_queries, alps_packet, at, coast_packet, damage, damage_report, disputes,
  expect_output, fingerprint_of, four_seconds, ledger_path, overview_header, packet, receipt,
  record, record_and_withdraw, record_past_a_blocked_day, record_two_days, recorded_bytes,
  samples_file, seal, torn_report, values, window, with_tool, withdrawal,
}
import ./end_to_end/model {
  Ban, FewRevisions, History, Sent, answers, model_answers, model_overview, model_receipt,
  model_time, model_window, said_about,
}

test "zeros and missing samples stay distinct within one block" with scenarios {
  with_tool(() => {
    write_file("late", packet(4, "0 -3") + packet(1, "0 0") + packet(4, "0 -3"))
    expect_output(
      "record quakes late",
      "packets filed: 3, refused: 0, new samples: 4, conflicts: 0\n",
    )
    expect values(0, 7) == "NaN 0 0 NaN 0 -3 NaN"
    expect_output("extract quakes A@1 {window(2, 4)}", "time,value\n{at(2)},0\n{at(3)},NaN\n")
  })
}

test "the details keep a timestamp that fell between samples" with scenarios {
  with_tool(() => {
    line = seal("B@4 1970-01-01T00:00:00.7Z 2 8 9")
    record(line)
    fingerprint = fingerprint_of(line)
    expect_output(
      "extract quakes B@4 --details --from 1970-01-01T00:00:00.3Z --to 1970-01-01T00:00:01.1Z",
      """
        time,value,revision,shift_ns,packet
        1970-01-01T00:00:00.500Z,NaN,,,
        1970-01-01T00:00:00.750Z,8,2,-50000000,{fingerprint}
        1970-01-01T00:00:01.000Z,9,2,-50000000,{fingerprint}

        """,
    )
  })
}

test "a window that starts within a second before 1970 has the right times" with scenarios {
  with_tool(() => {
    record(seal("B@2 {at(0)} 0 7"))
    expect_output(
      "extract quakes B@2 --from 1969-12-31T23:59:59.5Z --to 1970-01-01T00:00:00.5Z",
      "time,value\n1969-12-31T23:59:59.500Z,NaN\n{at(0)},7\n",
    )
  })
}

test "a refused packet is reported, and the others are filed" with scenarios {
  with_tool(() => {
    expect run_command("record quakes -", input: packet(0, "123")[..32] + packet(1, "5"))
      == CommandResult {
        exit_code: 3,
        stdout: "packets filed: 1, refused: 1, new samples: 1, conflicts: 0\n",
        stderr: "seismic: -: refused the packet at byte 0: it doesn't end with * and a checksum of 8 hex digits\n",
      }

    expect values(0, 2) == "NaN 5"
  })
}

test "a damaged slot counts as missing until its packet comes again" with scenarios {
  with_tool(() => {
    record(packet(0, "4 2"))
    damage(samples_file, 0)  // The value's bytes are now those of a zero.
    expect run_command("extract quakes A@1 {window(0, 2)}") == CommandResult {
      exit_code: 3,
      stdout: "time,value\n{at(0)},NaN\n{at(1)},2\n",
      stderr: damage_report(1),
    }

    record(packet(0, "4 2"))
    expect values(0, 2) == "4 2"
  })
}

test "gaps lists a damaged slot as missing, and reports it" with scenarios {
  with_tool(() => {
    // What's read after the damage, of another day and another channel, is sound.
    record(packet(0, "1 2 3 4") + seal("A@1 1970-01-02T00:00:00Z 0 1") + seal("B@1 {at(0)} 0 1"))
    for second in [1, 3] { damage(samples_file, 16 * second) }
    expect run_command("gaps quakes --from 1970-01-01 --to 1970-01-02T00:00:01Z") == CommandResult {
      exit_code: 3,
      stdout: """
        channel,from,to,samples
        A@1,{at(1)},{at(2)},1
        A@1,{at(3)},1970-01-02T00:00:00.000Z,86397
        B@1,{at(1)},1970-01-02T00:00:01.000Z,86400

        """,
      stderr: damage_report(2),
    }

    expect_output("gaps quakes A@1 {window(2, 3)}", gaps.header)
  })
}

test "conflicts lists the losers of a damaged winner, and reports its slot once" with scenarios {
  (first, second) = (packet(0, "1"), packet(0, "2"))
  with_tool(() => {
    record(first + second + packet(0, "3", revision: 1) + seal("B@1 {at(0)} 0 1"))
    damage(samples_file, 0)
    expect run_command("conflicts quakes {window(0, 1)}") == CommandResult {
      exit_code: 3,
      stdout: conflicts.header
        + "A@1,{at(0)},NaN,,,,1,0,0,{fingerprint_of(first)}\n"
        + "A@1,{at(0)},NaN,,,,2,0,0,{fingerprint_of(second)}\n",
      stderr: damage_report(1),
    }
  })
}

test "a file that's cut off within a slot has lost that sample, and no other" with scenarios {
  with_tool(() => {
    record(packet(0, "1 2"))
    bytes = recorded_bytes(samples_file)
    write_file(samples_file, bytes[..each(17..32)])
    expect values(0, 3) == "1 NaN NaN"
    expect run_command("gaps quakes {window(0, 3)}").stderr == damage_report(1)
    expect run_command("record quakes -", input: packet(1, "2")).stderr
      == "seismic: wrote over 1 damaged slot\n"
    expect values(0, 3) == "1 2 NaN"
  })
}

test "a mistake on the command line is refused" with scenarios {
  with_tool(() => {
    expect run_command("extract nowhere A@1 {window(0, 1)}")
      == CommandResult { exit_code: 1, stderr: "seismic: \"nowhere\": no such file or folder\n" }
    expect run_command("record quakes nothing").exit_code == 1
    expect run_command("record quakes").exit_code == 2
    expect run_command("record quakes - -").exit_code == 2
    expect run_command("extract quakes A {window(0, 1)}").exit_code == 2
    expect run_command("extract quakes A@1 {window(1, 0)}").stderr.contains("--from is after --to")
  })
}

test "gaps lists each missing stretch of each channel" with scenarios {
  with_tool(() => {
    record(packet(5, "0") + packet(1, "0 0") + seal("B@2 {at(0)} 0 1 2 3"))
    for name in ["notes.txt", "C@1"] { write_file("quakes/{name}", "not a channel") }
    expect_output(
      "gaps quakes {window(0, 8)}",
      """
        channel,from,to,samples
        A@1,{at(0)},{at(1)},1
        A@1,{at(3)},{at(5)},2
        A@1,{at(6)},{at(8)},2
        B@2,1970-01-01T00:00:01.500Z,{at(8)},13

        """,
    )

    expect_output("gaps quakes A@1 {window(1, 3)}", gaps.header)
    expect_output("gaps quakes {window(4, 4)}", gaps.header)
  })
}

test "a gap is one row, however many days and files it crosses" with scenarios {
  with_tool(() => {
    record(packet(0, "1") + seal("A@1 1970-01-04T00:00:01Z 0 1"))
    expect_output(
      "gaps quakes --from 0000-01-01 --to 9999-12-31",
      """
        channel,from,to,samples
        A@1,0000-01-01T00:00:00.000Z,{at(0)},62167219200
        A@1,{at(1)},1970-01-04T00:00:01.000Z,259200
        A@1,1970-01-04T00:00:02.000Z,9999-12-31T00:00:00.000Z,253401955198

        """,
    )
  })
}

test "a channel that has never reported is one long gap" with scenarios {
  with_tool(() => {
    record("")
    expect run_command("gaps quakes C@10 {window(0, 2)}") == CommandResult {
      stdout: "{gaps.header}C@10,{at(0)},{at(2)},20\n",
      stderr: "seismic: \"C@10\" has never reported\n",
    }
  })
}

test "a correction wins in either order, and the loser is kept once" with scenarios {
  (first, correction) = (packet(1, "0 9 9"), packet(2, "0 9 4", revision: 1))
  lines = if each(true, false) { [first, correction, first] } else { [correction, first, first] }
  with_tool(() => {
    for line in lines { record(line) }
    expect values(0, 6) == "NaN 0 0 9 4 NaN"
    row = "A@1,{at(2)},0,1,0,{fingerprint_of(correction)},9,0,0,{fingerprint_of(first)}\n"
    expect_output("conflicts quakes {window(0, 6)}", conflicts.header + row)
    expect_output("conflicts quakes {window(0, 2)}", conflicts.header)
    expect_output("conflicts quakes {window(3, 6)}", conflicts.header)
  })
}

test "a damaged record of a loser is reported" with scenarios {
  with_tool(() => {
    record(packet(0, "1") + packet(0, "2", revision: 1))
    damage("quakes/A@1/1970-01-01.losers", each(0, 16))
    result = run_command("conflicts quakes {window(0, 1)}")
    expect result.exit_code == 3 and result.stdout == conflicts.header
  })
}

type Second = Int where 0 <= it <= 12

test "every query agrees with a model that ignores the order of arrival" (
  history: History,
  a: Second,
  b: Second,
) with scenarios {
  with_tool(() => {
    var input = ""
    for sent in history {
      input.add(sent.line())
      if sent.ends_run { record(replace(edit input, "")) }
    }

    record(input)
    stderr = if history.is_empty() { "seismic: \"A@1\" has never reported\n" } else { "" }

    // These are all of it, just the second day, and any part.
    for (from, to) in [(0, 12), (3, 12), (min(a, b), max(a, b))] {
      expect answers(from, to) == model_answers(history, from, to)
      expect run_command("extract quakes A@1 {model_window(from, to)} --every 2")
        == CommandResult { stdout: model_overview(history, from, to, 2), stderr }
    }
  })
}

test "a recorder files each packet as it comes, and a signal loses none" with scenarios {
  (signal, exit_code) = each((unix.SignalKind.hup, 129), (:int, 130), (:term, 143))
  with_tool(() => {
    process = start_command("record quakes -")
    process.type_text(packet(0, "1"))
    wait(1s)
    expect values(0, 2) == "1 NaN"
    process.type_text(packet(1, "2"))
    process.signal(signal)
    expect process.wait_for_exit(1m) == exit_code
    expect process.stdout() == "packets filed: 2, refused: 0, new samples: 2, conflicts: 0\n"
    power_loss()
    expect values(0, 2) == "1 2"
  })
}

test "a recorder that's told to stop waits 30 s for its turn, and no longer" with scenarios {
  with_tool(() => {
    record(packet(0, "1"))

    // The first recorder hangs on the disk while it has the lock, and the second waits for that.
    set_disk_fault(:stalled(samples_file))
    processes = [1, 2].map(second => {
      process = start_command("record quakes -")
      process.type_text(packet(second, "2"))
      wait(1s)
      process
    })

    for process in processes { process.signal(:term) }
    expect processes[1].wait_for_exit(29s) is none
    is_in_time = each(true, false)
    if not is_in_time { expect processes[1].wait_for_exit(2s) == 143 }
    set_disk_fault(:ok)
    for process in processes { expect process.wait_for_exit(1s) == 143 }
    if is_in_time { expect values(0, 3) == "1 2 2" } else { expect values(2, 3) == "NaN" }
  })
}

test "a station that goes on sending doesn't hold up a recorder's stop" with scenarios {
  with_tool(() => {
    process = start_command("record quakes -")
    wait(1s)
    process.type_text(packet(0, "1"))
    process.signal(:term)
    for _ in 0..200 {
      if process.wait_for_exit(5ms) is none { process.type_text(packet(0, "1")) }
    }

    expect process.exit_code() == 143 and values(0, 1) == "1"
  })
}

test "the last packet needs no newline, and is refused if it's torn" with scenarios {
  with_tool(() => {
    record(packet(0, "1").trim())
    expect run_command("record quakes -", input: packet(1, "2")[..30]).exit_code == 3
    expect values(0, 2) == "1 NaN"
  })
}

// Commands that may run at the same time. The two files overlap, and disagree at second 1.
table Concurrent | arguments: Str {
  record_one     | "record quakes one"
  record_other   | "record quakes other"
  extract        | "extract quakes A@1 --from 1970-01-01 --to 1970-01-01T00:00:05Z"
  gaps           | "gaps quakes --from 1970-01-01 --to 1970-01-01T00:00:05Z"
  conflicts      | "conflicts quakes --from 1970-01-01 --to 1970-01-01T00:00:05Z"
}

test "two commands at once act as if one ran after the other" with scenarios {
  (first, second) = (each(Concurrent.all), each(Concurrent.record_one, :record_other))
  with_tool(() => {
    record(packet(0, "0 1"))
    write_file("one", packet(1, "2 2", revision: 1))
    write_file("other", packet(1, "3 2 3", revision: 2))
    reads: List<Text> = [Concurrent.extract.arguments, Concurrent.conflicts.arguments]
    if each(true, false) {
      check_concurrent(first.arguments, second.arguments, reads)
    } else {
      check_concurrent(second.arguments, first.arguments, reads)
    }
  })
}

// A review that read the log before the recorder, and the samples after it, would list 1 as lost to
// 3, and leave out 2.
test "a review sees the losers and the samples of one moment" with scenarios {
  with_tool(() => {
    record(packet(1, "1") + packet(1, "2", revision: 1))
    write_file("one", packet(1, "3", revision: 2))
    if each(false, true) { write_file("quakes/A@1/1970-01-01.unsynced", "") }
    (review, recorder) = (Concurrent.conflicts.arguments, Concurrent.record_one.arguments)
    (first, second) = each((review, recorder), (recorder, review))
    check_concurrent(first, second, [Concurrent.conflicts.arguments])
  })
}

test "three recorders at once leave every sample and every loser" with scenarios {
  with_tool(() => {
    simulate(
      only: [],
      () => tasks.each_index(3, i => record(packet(i, "{i} {i} {i}", revision: i))),
    )
    expect values(0, 6) == "0 1 2 2 2 NaN"
    expect disputes() == "1:1>0 2:2>0 2:2>1 3:2>1"
  })
}

test "whatever fails, no sample is made up and no value is lost" with scenarios {
  with_tool(() => {
    record(packet(0, "0 1 1", revision: 1))

    // These beat a sample, lose to one, fill a gap, and leave one.
    write_file("late", packet(1, "2", revision: 2) + packet(2, "3 0") + packet(5, "4"))
    result = simulate(() => run_command("record quakes late"))
    (finished, all_disputes) = ("0 2 1 0 NaN 4", "1:2>1 2:1>3")
    if result.exit_code == 0 {
      power_loss()
      expect values(0, 6) == finished and disputes() == all_disputes
    }

    now = values(0, 6).words().map(word => copy word)
    expect now[0] == "0" and now[2] == "1" and now[4] == "NaN"
    expect now[3] is "0" | "NaN" and now[5] is "4" | "NaN"

    // The beaten sample is up for review, or else it's still in place. It's read afresh, since the
    // simulation may cut the power between two commands, and so undo a write that wasn't synced.
    expect now[1] is "1" | "2"
    expect disputes().contains("1:2>1") or values(1, 2) == "1"

    // Sending the packets again finishes the work, for good.
    expect run_command("record quakes late").exit_code == 0
    power_loss()
    expect values(0, 6) == finished and disputes() == all_disputes
  })
}

test "the simulator's packets can be recorded, at either end of time" with scenarios {
  asked = each(
    "A@3 --from 0000-01-01 --to 0000-01-01T00:01:00Z",
    "A@3 --from 9999-12-31 --to 9999-12-31T00:01:00Z",
  )
  with_tool(() => {
    record(run_command("simulate {asked} --perfect").stdout)
    expect_output("gaps quakes {asked}", gaps.header)
  })
}

test "a file in place of a channel's folder costs the other channels nothing" with scenarios {
  with_tool(() => {
    write_file("q/BAD@1", "in the way\n")
    input = alps_packet + "$BAD@1 2027-01-05T10:00:00Z 0 5 6*d75a3611\n" + coast_packet
    expect run_command("record q -", input: input) == CommandResult {
      exit_code: 1,
      stdout: "packets filed: 2, refused: 1, new samples: 5, conflicts: 0\n",
      stderr: "seismic: refused the packet of BAD@1 at 2027-01-05T10:00:00Z: "
        + "\"q/BAD@1\": it isn't a folder\n",
    }

    expect_output(
      "extract q COAST@1 {four_seconds}",
      """
        time,value
        2027-01-05T10:00:00.000Z,7
        2027-01-05T10:00:01.000Z,0
        2027-01-05T10:00:02.000Z,9
        2027-01-05T10:00:03.000Z,NaN

        """,
    )
  })
}

test "a packet that's partly in a blocked day is refused, and its other part is filed"
    with scenarios {
  with_tool(() => {
    result = record_past_a_blocked_day()
    expect result.exit_code == 1
    expect result.stdout == "packets filed: 4, refused: 2, new samples: 8, conflicts: 1\n"
    expect result.stderr.contains(
      "BAD@1 at 2027-01-05T23:59:58Z: \"q/BAD@1/2027-01-05.samples\": it's a folder\n"
    )
    expect_output(
      "extract q BAD@1 --from 2027-01-06 --to 2027-01-06T00:00:04Z",
      """
        time,value
        2027-01-06T00:00:00.000Z,3
        2027-01-06T00:00:01.000Z,4
        2027-01-06T00:00:02.000Z,NaN
        2027-01-06T00:00:03.000Z,0

        """,
    )
  })
}

// Each packet is sent for A@1, which has one blocked day, and for B@1, which is all blocked.
test "whatever blocks a day, the rest is filed, and only that is counted" (
  history: History,
  in_day: Obstacle,
  in_channel: Obstacle,
  is_first_day: Bool,
) with scenarios {
  (blocked, free) = if is_first_day {
    ("1969-12-31", "1970-01-01")
  } else {
    ("1970-01-01", "1969-12-31")
  }

  (from, to) = if is_first_day { (3, 12) } else { (0, 3) }
  with_tool(() => {
    in_day.put("quakes/A@1/{blocked}.samples")
    in_channel.put("quakes/B@1")
    process = start_command("record quakes -")
    for sent in history {
      process.type_text(seal("B@1 {at(0)} 0 1") + sent.line())
      if sent.ends_run { wait(1s) }
    }

    process.close_input()
    expect process.wait_for_exit(1m) == if history.is_empty() { 0 } else { 1 }
    filed = history.count(sent => {
      nearest = (sent.tenths + 5) / 10
      from <= nearest and nearest + sent.values.size <= to
    })

    refused = 2 * history.size - filed
    added = List
      .filled_by(to - from, i => said_about(from + i, history))
      .count(said => not said.is_empty())
    losers = (read_file_bytes("quakes/A@1/{free}.losers")?.size else 0) / 32
    expect process.stdout()
      == "packets filed: {filed}, refused: {refused}, new samples: {added}, conflicts: {losers}\n"
    expect process.stderr().lines().size == refused
    power_loss()
    in_day.clear("quakes/A@1/{blocked}.samples")
    in_channel.clear("quakes/B@1")
    expect answers(from, to) == model_answers(history, from, to)

    record(history.map(sent => sent.line()).join(""))
    expect answers(0, 12) == model_answers(history, 0, 12)
  })
}

test "a day is filed once its obstacle is gone, and a signal still ends the recorder"
    with scenarios {
  (obstacle, name) = (each(Obstacle.all), each("quakes/A@1", samples_file))
  is_signaled = each(true, false)
  with_tool(() => {
    obstacle.put(name)
    process = start_command("record quakes -")
    process.type_text(packet(0, "1"))
    wait(1s)
    obstacle.clear(name)
    process.type_text(packet(1, "2"))
    if is_signaled { process.signal(:term) } else { process.close_input() }
    expect process.wait_for_exit(1m) == if is_signaled { 143 } else { 1 }
    expect process.stdout() == "packets filed: 1, refused: 1, new samples: 1, conflicts: 0\n"
    expect values(0, 2) == "NaN 2"
  })
}

test "a disk that's full or failing still stops a recorder" with scenarios {
  with_tool(() => {
    Obstacle.link.put("quakes/B@1")
    process = start_command("record quakes -")
    process.type_text(seal("B@1 {at(0)} 0 1") + packet(0, "1"))
    wait(1s)
    set_disk_fault(each(:full, :error))
    process.type_text(packet(1, "2 ".repeat(1000).trim()))
    expect process.wait_for_exit(1m) == 1 and process.stdout() == ""
  })
}

test "three recorders at once go on past the same blocked day" with scenarios {
  with_tool(() => {
    Obstacle.link.put("quakes/A@1/1969-12-31.samples")
    simulate(only: [], () => tasks.each_index(3, i => {
      input = seal("A@1 1969-12-31T23:59:59Z {i} {i} {i}") + packet(i + 1, "7")
      result = run_command("record quakes -", input: input)
      expect result.exit_code == 1 and result.stdout.starts_with("packets filed: 1, refused: 1,")
    }))

    expect values(0, 5) == "2 7 7 7 NaN" and disputes() == "0:2>0 0:2>1"
  })
}

test "gaps and conflicts go on past a channel that they can't read" with scenarios {
  with_tool(() => {
    _ = record_past_a_blocked_day()
    stderr = "seismic: can't read BAD@1: \"q/BAD@1/2027-01-05.samples\": it's a folder\n"
    expect run_command("gaps q {four_seconds}") == CommandResult {
      exit_code: 1,
      stdout: gaps.header
        + "ALPS@1,2027-01-05T10:00:02.000Z,2027-01-05T10:00:04.000Z,2\n"
        + "COAST@1,2027-01-05T10:00:03.000Z,2027-01-05T10:00:04.000Z,1\n",
      stderr,
    }

    expect run_command("conflicts q BAD@1 COAST@1 {four_seconds}") == CommandResult {
      exit_code: 1,
      stdout: conflicts.header + "COAST@1,2027-01-05T10:00:00.000Z,8,1,0,07714a,7,0,0,d3b493\n",
      stderr,
    }
  })
}

test "whichever channel can't be read, and why, the others are listed as they were" with scenarios {
  channels = ["A@1", "B@1", "C@1"][..]
  (query, bad) = (each("gaps", "conflicts"), channels[each(0..3)])
  (obstacle, place) = (each(Obstacle.all), each("", "/1970-01-01.samples", "/1970-01-02.samples"))
  is_damaged = each(false, true)
  with_tool(() => {
    record_two_days(channels, is_damaged)
    asked = "{query} quakes --from 1970-01-01 --to 1970-01-03"
    before = run_command(asked).stdout.lines().map(row => copy row)
    obstacle.put_over("quakes/{bad}{place}")

    // The rows that it had come to are printed, and a gap that was still open isn't.
    is_late = place.contains("01-02")
    rows = before.filter(row => {
      not row.starts_with(bad) or (is_late and not row.contains("01-02"))
    })

    // A file isn't a channel unless it's named.
    is_file = obstacle is :wrong_kind and place.is_empty()
    for named in if is_file { ["A@1 B@1 C@1"][..] } else { ["A@1 B@1 C@1", ""][..] } {
      result = run_command("{asked} {named}")
      expect result.exit_code == 1 and result.stdout == rows.join("\n") + "\n"
      expect result.stderr.count("seismic: can't read {bad}: \"quakes/{bad}") == 1
      expect result.stderr.ends_with(damage_report(if is_late { 5 } else { 4 })) == is_damaged
    }
  })
}

test "conflicts goes on past a log whose samples are gone" with scenarios {
  with_tool(() => {
    record_two_days(["A@1", "B@1"], is_damaged: false)
    remove_file(samples_file)
    asked = "--from 1970-01-01 --to 1970-01-03"
    expect run_command("conflicts quakes {asked}") == CommandResult {
      exit_code: 1,
      stdout: run_command("conflicts quakes B@1 {asked}").stdout,
      stderr: "seismic: can't read A@1: \"{samples_file}\": no such file or folder\n",
    }
  })
}

test "the wrong folder doesn't look like a perfect record" with scenarios {
  with_tool(() => {
    write_file("field/quakes/notes.txt", "not an archive\n")
    expect run_command("gaps field {four_seconds}")
      == CommandResult { exit_code: 1, stderr: "seismic: no channel has reported\n" }
    expect run_command("gaps field ALPS@1 {four_seconds}") == CommandResult {
      stdout: "{gaps.header}ALPS@1,2027-01-05T10:00:00.000Z,2027-01-05T10:00:04.000Z,4\n",
      stderr: "seismic: \"ALPS@1\" has never reported\n",
    }
  })
}

test "with no channel named, a listing succeeds just if the folder has one" with scenarios {
  query = each("gaps", "conflicts")
  stray = each("", "notes.txt", "A@1", "A@0/x", ".pipes/1-2", "inner/A@1/1970-01-01.samples")
  has_channel = each(false, true)
  with_tool(() => {
    record(if has_channel { seal("B@1 {at(0)} 0 1") } else { "" })
    if not stray.is_empty() { write_file("quakes/{stray}", "") }
    expect run_command("{query} quakes {window(0, each(0, 1))}")
      == if has_channel {
        CommandResult { stdout: if query == "gaps" { gaps.header } else { conflicts.header } }
      } else {
        CommandResult { exit_code: 1, stderr: "seismic: no channel has reported\n" }
      }
  })
}

test "an unplugged sensor's zeros are withdrawn, however late they come" with scenarios {
  with_tool(() => {
    record(packet(0, "5 0 0"))
    expect run_command(withdrawal(1, 5)) == receipt(1, replaced: 0, missing: 2)
    expect run_command(withdrawal(1, 5)) == receipt(2, replaced: 0, missing: 0)
    record(packet(2, "0 0 0 6", revision: 9))
    expect values(0, 6) == "5 NaN NaN NaN NaN 6"
    expect_output("gaps quakes {window(0, 6)}", "{gaps.header}A@1,{at(1)},{at(5)},4\n")
    expect_output("gaps quakes {window(0, 6)} --raw", gaps.header)
    expect_output("extract quakes A@1 {window(1, 2)} --raw", "time,value\n{at(1)},0\n")
  })
}

test "a withdrawal that's refused changes nothing" with scenarios {
  with_tool(() => {
    record(packet(0, "1"))
    write_file("quakes/FILE@1", "")
    for options in [
      "--revision 255", "--revision -1", "--revision x", "--packet fd34e", "--packet 0fd34e1",
      "--packet +d34e1", "--packet fd34eg", "--raw",
    ][..] {
      expect run_command(withdrawal(0, 1, options)).exit_code == 2
    }

    for reason in ["", "a".repeat(201), "a\tb", "a\nb", "\u{7f}", "\u{85}"] {
      expect run_command("withdraw quakes A@1 {window(0, 1)} --reason '{reason}'").exit_code == 2
    }

    for asked in [window(1, 1), window(1, 0), "--from 1970-01-01T00:00:00.1Z --to {at(1)}"] {
      expect run_command("withdraw quakes A@1 {asked} --reason bad").exit_code == 2
    }

    expect run_command("withdraw quakes A@1 {window(0, 1)}").exit_code == 2
    for place in ["nowhere A@1", "quakes B@1", "quakes FILE@1"][..] {
      result = run_command("withdraw {place} {window(0, 1)} --reason bad")
      expect result.exit_code == 1 and result.stdout == ""
    }

    expect run_command("gaps nowhere A@1 {window(0, 1)}").exit_code == 1
    expect_output("gaps quakes {window(0, 1)}", gaps.header)
    expect read_file_bytes(ledger_path) is none
  })
}

test "damage in a log that a withdrawal needs is reported" with scenarios {
  (log, correction) = each(("losers", "2 2 2"), ("agreed", "1 1 2"))
  with_tool(() => {
    record(packet(0, "1 1 1") + packet(0, correction, revision: 1))
    damage("quakes/A@1/1970-01-01.{log}", 16)
    expect run_command(withdrawal(0, 2, "--revision 1"))
      == CommandResult { ..receipt(1, 1, 1), exit_code: 3, stderr: damage_report(1) }
    expect values(0, 2) == "NaN 1"
    for query in ["extract", "extract --every 2", "gaps", "conflicts"][..] {
      result = run_command("{query} quakes A@1 {window(0, 3)}")
      expect result.exit_code == 3 and result.stderr == damage_report(1)
      expect run_command("{query} quakes A@1 {window(0, 3)} --raw").exit_code
        == if query == "conflicts" and log == "losers" { 3 } else { 0 }
    }
  })
}

test "a loser that's withdrawn gives way to one that agreed with it, in any order" with scenarios {
  lines = [packet(0, "1"), packet(0, "1", revision: 1), packet(0, "2", revision: 2)]
  (first, step) = (each(0..3), each(1, 2))
  with_tool(() => {
    for i in 0..3 { record(lines[(first + i * step) % 3]) }
    before = run_command("conflicts quakes {window(0, 1)}")
    expect run_command(withdrawal(0, 1, "--revision 1")) == receipt(1, replaced: 0, missing: 0)
    row = "A@1,{at(0)},2,2,0,{fingerprint_of(lines[2])},1,0,0,{fingerprint_of(lines[0])}\n"
    expect_output("conflicts quakes {window(0, 1)}", conflicts.header + row)
    expect run_command(withdrawal(0, 1, "--revision 2")) == receipt(2, replaced: 1, missing: 0)
    expect disputes() == "" and run_command("conflicts quakes {window(0, 1)} --raw") == before
  })
}

test "a withdrawal that covers nothing changes nothing, even at a damaged slot" with scenarios {
  with_tool(() => {
    record(packet(0, "1") + packet(0, "2", revision: 2) + packet(0, "2", revision: 1))
    damage(samples_file, 0)
    expect run_command(withdrawal(0, 1, "--revision 7"))
      == CommandResult { ..receipt(1, 0, 0), exit_code: 3, stderr: damage_report(1) }
    expect values(0, 1) == "NaN" and disputes() == "0:NaN>1"
  })
}

test "a wrong clock and a faulty correction are withdrawn, and one is restored" with scenarios {
  minute = "2027-01-05T10:00"
  slow = "$ALPS@1 {minute}:00.000000000Z 0 0 90 5 0*12f2e8c6\n"
  with_tool(() => {
    expect_output(
      "record q -",
      "packets filed: 3, refused: 0, new samples: 7, conflicts: 3\n",
      input: slow
        + "$ALPS@1 {minute}:02.000000000Z 1 0 90 5 0*10a65011\n"
        + "$ALPS@1 {minute}:04.000000000Z 2 5 30000 7*c6fd34e1\n",
    )
    expect_output(
      "withdraw q ALPS@1 --from {minute}:00Z --to {minute}:08Z --revision 0 "
        + `--reason 'clock 2 s slow, log says "no GPS"'`,
      "withdrawal 1: samples replaced: 0, now missing: 2\n",
    )
    expect_output(
      "withdraw q ALPS@1 --from {minute}:02.5Z --to {minute}:20Z --packet FD34E1 "
        + "--reason 'faulty correction'",
      "withdrawal 2: samples replaced: 2, now missing: 1\n",
    )
    expect_output(
      "record q -",
      "packets filed: 2, refused: 0, new samples: 2, conflicts: 2\n",
      input: slow + "$ALPS@1 {minute}:07.000000000Z 0 3 0*df7c8bf7\n",
    )
    expect_output(
      "extract q ALPS@1 --from {minute}:00Z --to {minute}:09Z --details",
      """
        time,value,revision,shift_ns,packet
        {minute}:00.000Z,NaN,,,
        {minute}:01.000Z,NaN,,,
        {minute}:02.000Z,0,1,0,a65011
        {minute}:03.000Z,90,1,0,a65011
        {minute}:04.000Z,5,1,0,a65011
        {minute}:05.000Z,0,1,0,a65011
        {minute}:06.000Z,NaN,,,
        {minute}:07.000Z,NaN,,,
        {minute}:08.000Z,0,0,0,7c8bf7

        """,
    )
    for _ in 0..2 {
      expect_output("restore q ALPS@1 2", "withdrawal 2: restored\n")
    }

    expect_output(
      "conflicts q --from {minute}:00Z --to {minute}:09Z",
      conflicts.header + "ALPS@1,{minute}:05.000Z,30000,2,0,fd34e1,0,1,0,a65011\n",
    )
    expect_output(
      "withdrawals q --from {minute}:07Z --to {minute}:09Z",
      """
        channel,number,from,to,revision,packet,state,reason
        ALPS@1,1,{minute}:00.000Z,{minute}:08.000Z,0,,active,"clock 2 s slow, log says ""no GPS""\"
        ALPS@1,2,{minute}:03.000Z,{minute}:20.000Z,,fd34e1,restored,faulty correction

        """,
    )
  })
}

test "a restore of what isn't there fails, and changes nothing" with scenarios {
  with_tool(() => {
    record(packet(0, "1"))
    expect run_command("restore quakes A@1 1")
      == CommandResult { exit_code: 1, stderr: "seismic: the channel has no withdrawal 1\n" }
    expect read_file_bytes(ledger_path) is none
    expect run_command(withdrawal(0, 1)) == receipt(1, replaced: 0, missing: 1)
    for asked in ["quakes A@1 0", "quakes A@1 -1", "quakes A@1 2", "quakes B@1 1", "no A@1 1"][..] {
      result = run_command("restore {asked}")
      expect result.exit_code == 1 and result.stdout == ""
    }

    expect values(0, 1) == "NaN"
  })
}

test "a withdrawal is listed whole, with its reason, if it shares a sample time" with scenarios {
  longest = "é".repeat(200)
  (reason, cell) =
    each((longest[..], longest[..]), ("-x", "-x"), (" ", " "), (",", `","`), (`"`, `""""`))
  with_tool(() => {
    record(packet(0, "1"))
    expect run_command("withdraw quakes A@1 {window(2, 4)} --packet 00000A --reason '{reason}'")
      == receipt(1, replaced: 0, missing: 0)
    row = "A@1,1,{at(2)},{at(4)},,00000a,active,{cell}\n"
    for (from, to) in [(0, 3), (3, 9)] {
      expect_output("withdrawals quakes {window(from, to)}", withdrawals.header + row)
    }

    for (from, to) in [(0, 2), (3, 3), (4, 9)] {
      expect_output("withdrawals quakes {window(from, to)}", withdrawals.header)
    }
  })
}

test "withdrawals chooses and orders its channels as gaps does" with scenarios {
  with_tool(() => {
    record("")
    expect run_command("withdrawals quakes {window(0, 1)}")
      == CommandResult { exit_code: 1, stderr: "seismic: no channel has reported\n" }
    rows = ["B@1", "A@1"].map(channel => {
      record(seal("{channel} {at(0)} 0 1"))
      expect run_command("withdraw quakes {channel} {window(0, 1)} --reason bad")
        == receipt(1, 0, 1)
      "{channel},1,{at(0)},{at(1)},,,active,bad\n"
    })

    expect_output("withdrawals quakes {window(0, 1)}", withdrawals.header + rows[1] + rows[0])
    expect run_command("withdrawals quakes B@1 C@1 A@1 {window(0, 1)}") == CommandResult {
      stdout: withdrawals.header + rows.join(""),
      stderr: "seismic: \"C@1\" has never reported\n",
    }
  })
}

test "withdrawals that can't be read fail their channel, except for recording and --raw"
    with scenarios {
  obstacle = each(none, Obstacle.link, Obstacle.wrong_kind, Obstacle.denial)
  with_tool(() => {
    record(packet(0, "1") + seal("B@1 {at(0)} 0 1") + seal("B@1 {at(0)} 1 2"))
    expect run_command(withdrawal(0, 2)).exit_code == 0
    expect run_command("withdraw quakes B@1 {window(1, 2)} --reason bad").exit_code == 0
    if obstacle is some(kind) { kind.put_over(ledger_path) } else { damage(ledger_path, 9) }

    for query in ["gaps", "conflicts", "withdrawals"][..] {
      result = run_command("{query} quakes {window(0, 3)}")
      expect result.exit_code == 1
      expect result.stderr.starts_with("seismic: can't read A@1: \"{ledger_path}\": ")
      expect_output("{query} quakes B@1 {window(0, 3)}", result.stdout)
    }

    for command in ["extract quakes A@1 {window(0, 3)}", withdrawal(0, 3), "restore quakes A@1 1"] {
      result = run_command(command)
      expect result.exit_code == 1 and result.stdout.trim_prefix("time,value\n") == ""
    }

    record(packet(0, "2 2", revision: 1))
    expect_output("extract quakes A@1 {window(1, 2)} --raw", "time,value\n{at(1)},2\n")
    expect_output("gaps quakes A@1 {window(0, 2)} --raw", gaps.header)
    expect_output("conflicts quakes A@1 {window(1, 2)} --raw", conflicts.header)
  })
}

// A `Pick` chooses among the packets of the history, or the withdrawals so far.
type Pick = Int where 0 <= it < 8
type Early = Int where 0 <= it <= 4
type FewSeconds = Int where 1 <= it <= 5

type Step =
  | send(Pick)
  | withdraw(from: Early, extra: Pick, revision: FewRevisions?, packet: Pick?)
  | restore(Pick)

type Steps = List<Step> where it.size <= 8

test "packets, withdrawals and restores agree with the model, in any order" (
  history: [Sent; 8],
  sent_first: Pick,
  steps: Steps,
  seconds: FewSeconds,
) with scenarios {
  with_tool(() => {
    var arrived = copy history[..sent_first + 1], bans = List<Ban>()
    record(arrived.map(sent => sent.line()).join(""))
    for step in steps {
      match step {
        :send(pick) => {
          record(history[pick].line())
          arrived.push(history[pick])
        }
        :withdraw(from, extra, revision, pick) => {
          fingerprint = pick.map(chosen => fingerprint_of(history[chosen].line()))
          bans.push(Ban { from, to: from + extra + 1, revision, packet: fingerprint })
          var asked = "{model_window(from, from + extra + 1)} --reason bad"
          if revision is some(given) { asked.add(" --revision {given}") }
          if fingerprint is some(given) { asked.add(" --packet {given}") }
          expect run_command("withdraw quakes A@1 {asked}") == model_receipt(arrived, bans)
        }
        :restore(pick) => if not bans.is_empty() {
          expect run_command("restore quakes A@1 {pick % bans.size + 1}").exit_code == 0
          bans[pick % bans.size].is_active = false
        }
      }
    }

    for (from, to) in [(0, 12), (2, 5)] {
      expect answers(from, to) == model_answers(arrived, from, to, bans)
      asked = "extract quakes A@1 {model_window(from, to)} --every {seconds}"
      expect_output(asked, model_overview(arrived, from, to, seconds, bans))
      expect_output("{asked} --raw", model_overview(arrived, from, to, seconds))
    }

    expect answers(0, 12, "--raw") == model_answers(arrived, 0, 12)
    for number in 1..=bans.size {
      expect run_command("restore quakes A@1 {number}").exit_code == 0
    }

    expect answers(0, 12) == model_answers(arrived, 0, 12)
  })
}

test "a withdraw or a restore, and any other command, act as if one ran after the other"
    with scenarios {
  commands =
    [withdrawal(1, 4, "--revision 1"), "restore quakes A@1 1", "record quakes late"] + all_queries()
  (one, other) = (commands[each(0..2)], commands[each(0..6)])
  with_tool(() => {
    record_and_withdraw()
    write_file("late", packet(2, "3 3", revision: 1))
    if each(true, false) {
      check_concurrent(one, other, all_queries())
    } else {
      check_concurrent(other, one, all_queries())
    }
  })
}

test "three withdrawals at once get a number each, and count each sample once" with scenarios {
  with_tool(() => {
    record(packet(0, "1 1"))
    results = simulate(only: [], () => tasks.map([0, 1, 2], _ => run_command(withdrawal(0, 2))))
    expect results.sorted_by(result => result.stdout[..])
      == [receipt(1, 0, 2), receipt(2, 0, 0), receipt(3, 0, 0)]
  })
}

test "whatever fails, a withdraw is wholly done or not done, and lasts once it has printed"
    with scenarios {
  is_first = each(true, false)
  with_tool(() => {
    if is_first { record(packet(0, "1 1 2")) } else { record_and_withdraw() }
    listing = "withdrawals quakes {window(0, 5)}"
    before = run_command(listing).stdout
    result = simulate(() => run_command(withdrawal(1, 3)))
    power_loss()
    if result.stdout.is_empty() and values(0, 3) == "1 1 2" {
      expect_output(listing, before)
    } else {
      number = if is_first { 1 } else { 2 }
      expect_output(listing, "{before}A@1,{number},{at(1)},{at(3)},,,active,bad\n")
      expect values(0, 3) == "1 NaN NaN"
    }
  })
}

test "whatever fails, a restore is wholly done or not done" with scenarios {
  with_tool(() => {
    record_and_withdraw()
    check_all_or_nothing("restore quakes A@1 1", reads: all_queries())
  })
}

test "whatever fails, a correction that's withdrawn gives way to what it replaced" with scenarios {
  with_tool(() => {
    record(packet(0, "1 1"))
    expect run_command(withdrawal(0, 3, "--revision 1")).exit_code == 0
    write_file("late", packet(0, "1 2 2", revision: 1))
    _ = simulate(() => run_command("record quakes late"))
    expect values(2, 3) == "NaN"

    // A write that's cut short can damage a slot, which is then missing, and is reported.
    result = run_command("extract quakes A@1 {window(0, 2)}")
    torn = result.stdout.count(",NaN\n")
    expect result.stdout.count(",1\n") == 2 - torn
    expect result.stderr == if torn == 0 { "" } else { damage_report(torn) }

    expect run_command("record quakes late").exit_code == 0
    power_loss()
    expect values(0, 3) == "1 1 NaN"
  })
}

test "an overview's intervals begin at the first sample time, and run across midnight"
    with scenarios {
  (eve, day, morning) = ("2027-01-05T23:59", "2027-01-06T00:00", "2027-01-05T10:00")
  with_tool(() => {
    expect_output(
      "record q -",
      "packets filed: 4, refused: 0, new samples: 22, conflicts: 1\n",
      input: "$ALPS@2 {day}:01.000000000Z 0 -40 12 -3 5 2 1*aaff1e48\n"
        + "$ALPS@2 {eve}:57.000000000Z 0 0 0 0 0 4 -9 30000 70*e61c5114\n"
        + "$ALPS@2 {day}:00.000000000Z 1 85*2c1ad50b\n"
        + "$COAST@3 {morning}:00.000000000Z 0 9 -7 -5 -6 2147483647 0 -2147483648 8*9f488b9f\n",
    )
    expect_output(
      "extract q ALPS@2 --from {eve}:57.0Z --to {day}:04.0Z --every 2",
      """
        time,min,max,swing
        {eve}:57.000Z,0,0,0
        {eve}:59.000Z,-9,85,94
        {day}:01.000Z,-40,12,52
        {day}:03.000Z,1,2,1

        """,
    )
    expect_output(
      "extract q ALPS@2 --from {eve}:58.2Z --to {day}:03.0Z --every 3",
      "{overview_header}{eve}:58.500Z,-40,85,125\n{day}:01.500Z,-3,12,15\n",
    )
    expect_output(
      "extract q ALPS@2 --from {eve}:57.0Z --to {day}:01.0Z --every 86400",
      "{overview_header}{eve}:57.000Z,-9,85,94\n",
    )
    expect_output(
      "extract q COAST@3 --from {morning}:00.1Z --to {morning}:02.5Z --every 1",
      """
        time,min,max,swing
        {morning}:00.333333333Z,-7,-5,2
        {morning}:01.333333333Z,-2147483648,2147483647,4294967295
        {morning}:02.333333333Z,8,8,0

        """,
    )
    expect_output(
      "extract q ALPS@2 --from {day}:00.1Z --to {day}:00.4Z --every 60",
      overview_header,
    )
  })
}

test "a wrong --every is refused by name, and nothing is printed" with scenarios {
  with_tool(() => {
    record(packet(0, "1"))
    for rest in [
      "0", "86401", "-1", "1.5", "2.0", "1e1", "0x10", "60s", "99999999999999999999", "''", "",
      "2 --details", "--details",
    ][..] {
      result = run_command("extract quakes A@1 {window(0, 4)} --every {rest}")
      expect result.exit_code == 2 and result.stdout == ""
      expect result.stderr.lines()[0].contains("--every")
    }
  })
}

test "a station that was dead for any of an interval doesn't look like still ground"
    with scenarios {
  with_tool(() => {
    record(packet(0, "0 0 0 0") + packet(5, "0") + packet(10, "0 0 0 0 0 0"))
    expect_output(
      "extract quakes A@1 {window(0, 19)} --every 3",
      """
        time,min,max,swing
        {at(0)},0,0,0
        {at(3)},NaN,NaN,NaN
        {at(6)},NaN,NaN,NaN
        {at(9)},NaN,NaN,NaN
        {at(12)},0,0,0
        {at(15)},NaN,NaN,NaN
        {at(18)},NaN,NaN,NaN

        """,
    )

    // The day before has no file.
    expect_output(
      "extract quakes A@1 --from 1969-12-31T23:59:59Z --to {at(3)} --every 3",
      "{overview_header}1969-12-31T23:59:59.000Z,NaN,NaN,NaN\n{at(2)},0,0,0\n",
    )
    expect run_command("extract quakes B@1 {window(0, 3)} --every 3") == CommandResult {
      stdout: "{overview_header}{at(0)},NaN,NaN,NaN\n",
      stderr: "seismic: \"B@1\" has never reported\n",
    }
  })
}

test "an overview counts a damaged slot as missing, and reports it" with scenarios {
  with_tool(() => {
    record(packet(0, "1 2 3 4 5 7"))
    for second in [0, 2] { damage(samples_file, 16 * second) }
    expect run_command("extract quakes A@1 {window(0, 6)} --every 3") == CommandResult {
      exit_code: 3,
      stdout: "{overview_header}{at(0)},NaN,NaN,NaN\n{at(3)},4,7,3\n",
      stderr: damage_report(2),
    }
  })
}

test "an overview that fails prints no row for the interval that it was reading" with scenarios {
  obstacle = each(Obstacle.all)
  with_tool(() => {
    record(seal("A@1 {model_time(0)} 0 1 2 3 4"))
    obstacle.put_over(samples_file)
    result = run_command("extract quakes A@1 --from {model_time(0)} --to {at(1)} --every 2")
    expect result.exit_code == 1 and result.stderr.contains(samples_file)
    expect result.stdout == "{overview_header}{model_time(0)},1,2,1\n"
  })
}

test "a log that has lost its last byte doesn't give a false zero without a warning"
    with scenarios {
  log = "quakes/A@1/1970-01-01.losers"
  with_tool(() => {
    record(packet(0, "0") + packet(0, "500", revision: 1) + packet(0, "9", revision: 2))
    bytes = recorded_bytes(log)
    write_file(log, bytes[..bytes.size - 1])
    expect run_command("conflicts quakes {window(0, 1)}").exit_code == 3 and disputes() == "0:9>0"
    expect run_command(withdrawal(0, 1, "--revision 2"))
      == CommandResult { ..receipt(1, 1, 0), exit_code: 3, stderr: damage_report(1) }
    expect run_command("extract quakes A@1 {window(0, 1)}")
      == CommandResult { exit_code: 3, stdout: "time,value\n{at(0)},0\n", stderr: damage_report(1) }
  })
}

test "a torn log is reported until a recorder drops its end, and says so" with scenarios {
  (minute, log) = ("2027-01-05T10:00", "q/ALPS@1/2027-01-05.losers")
  asked = "--from {minute}:00Z --to {minute}:03Z"
  with_tool(() => {
    write_file(log, "torn")
    expect_output(
      "record q -",
      "packets filed: 1, refused: 0, new samples: 3, conflicts: 0\n",
      input: "$ALPS@1 {minute}:00.000000000Z 0 12 0 -7*ce3aa606\n",
    )
    expect run_command("conflicts q {asked}")
      == CommandResult { exit_code: 3, stdout: conflicts.header, stderr: damage_report(1) }
    expect_output(
      "extract q ALPS@1 {asked}",
      "time,value\n{minute}:00.000Z,12\n{minute}:01.000Z,0\n{minute}:02.000Z,-7\n",
    )

    input = "$ALPS@1 {minute}:01.000000000Z 1 500*a22f7021\n"
      + "$ALPS@1 {minute}:01.000000000Z 2 9*dd76c88a\n"
    expect run_command("record q -", input: input) == CommandResult {
      stdout: "packets filed: 2, refused: 0, new samples: 0, conflicts: 2\n",
      stderr: torn_report(log),
    }

    kept = "ALPS@1,{minute}:01.000Z,9,2,0,76c88a"
    expect_output(
      "conflicts q {asked}",
      "{conflicts.header}{kept},0,0,0,3aa606\n{kept},500,1,0,2f7021\n",
    )
    expect_output(
      "withdraw q ALPS@1 {asked} --revision 2 --reason faulty",
      "withdrawal 1: samples replaced: 1, now missing: 0\n",
    )
  })
}

type Cut = Int where 1 <= it < 32
type LogName = losers | agreed

// The window has two pieces at 1 Hz, and each of them has a loser and a reading that agreed.
test "a log that ends within a record is read just as if that record were damaged" (
  name: LogName,
  cut: Cut,
  is_zeroed: Bool,
  is_withdrawn: Bool,
) with scenarios {
  starts = ["1970-01-01T00:00:00Z", "1970-01-01T18:12:20Z"][..]
  asked = "A@1 --from 1970-01-01 --to 1970-01-01T18:12:22Z"
  with_tool(() => {
    input = starts.map(start => seal("A@1 {start} 0 1 1") + seal("A@1 {start} 1 1 2")).join("")
    for archive in ["torn", "damaged"][..] {
      expect run_command("record {archive} -", input: input).exit_code == 0
      if is_withdrawn {
        expect run_command("withdraw {archive} {asked} --revision 1 --reason bad").exit_code == 0
      }
    }

    log = "A@1/1970-01-01.{name.name}"
    var bytes = recorded_bytes("torn/{log}")
    if is_zeroed { bytes[32..].fill(0) }
    write_file("torn/{log}", bytes[..64 - cut])
    damage("damaged/{log}", 48)
    for command in [
      "conflicts",
      "conflicts --raw",
      "gaps",
      "gaps --raw",
      "extract --every 9999",
      "withdraw --revision 1 --reason bad",
    ][..] {
      expect run_command("{command} torn {asked}") == run_command("{command} damaged {asked}")
    }
  })
}

test "a recorder says so just if it drops a torn end, even if it then fails" with scenarios {
  (name, is_needed) = (each(LogName.all), each(true, false))
  (is_marked, is_failing) = (each(false, true), each(false, true))
  log = "quakes/A@1/1970-01-01.{name.name}"
  value = if (name is :losers) == is_needed { "2" } else { "1" }
  with_tool(() => {
    record(packet(0, "1"))
    write_file(log, "torn")
    if is_marked { write_file("quakes/A@1/1970-01-01.unsynced", "") }
    if is_failing { set_disk_fault(:error_after(each(0..6)), optional: true) }
    result = run_command("record quakes -", input: packet(0, value, revision: 1))
    is_dropped = read_file_bytes(log)?.size != 4
    expect result.stderr.starts_with(torn_report(log)) == is_dropped
    if not is_failing {
      expect is_dropped == is_needed and result.exit_code == 0
      expect result.stderr.lines().size == if is_dropped { 1 } else { 0 }
    }
  })
}

test "an option that's given two values is refused by name, in every command" with scenarios {
  asked = window(0, 2)
  commands = [
    "extract quakes A@1 {asked} --every 3",
    "gaps quakes {asked}",
    "conflicts quakes {asked}",
    "withdrawals quakes {asked}",
    "withdraw quakes A@1 {asked} --revision 2 --packet 00000a --reason bad",
    "simulate A@1 {asked} --seed 2",
  ]

  with_tool(() => {
    record(packet(0, "1") + packet(0, "2", revision: 2))
    for command in commands {
      words = command.words().list()
      for i, option in words {
        if not option.starts_with("--") { continue }
        other = match option {
          "--from" | "--to" => at(1)
          "--packet" => "00000b"
          else => "1"
        }

        for again in ["{option} {words[i + 1]}", "{option} {other}", "{option}={other}"] {
          result = run_command("{command} {again}")
          expect result.exit_code == 2 and result.stdout == ""
          expect result.stderr.lines()[0].contains(option)
        }
      }
    }

    expect read_file_bytes(ledger_path) is none
  })
}

test "a flag may be repeated, since no value is lost" with scenarios {
  (command, flag) = each(
    ("record quakes -", "--once"),
    ("extract quakes A@1 {window(0, 2)}", "--details"),
    ("extract quakes A@1 {window(0, 2)}", "--raw"),
    ("gaps quakes {window(0, 2)}", "--raw"),
    ("simulate A@1 {window(0, 2)}", "--perfect"),
  )

  with_tool(() => {
    record(packet(0, "1"))
    expect_output("{command} {flag} {flag}", run_command("{command} {flag}").stdout)
  })
}
