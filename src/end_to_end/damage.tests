// Slots and logs that are damaged or cut short.
import server/scenarios { CommandResult, read_file_bytes, run_command, set_disk_fault, write_file }
import /src/conflicts
import /src/gaps
import ./helpers {
  at, damage, damage_report, disputes, expect_output, fingerprint_of, overview_header, packet,
  receipt, record, recorded_bytes, samples_file, seal, torn_report, values, window, with_tool,
  withdrawal,
}

test "a damaged slot counts as missing until its packet comes again" with scenarios {
  with_tool(() => {
    record(packet(0, "4 2"))
    damage(samples_file, 0)  // The value's bytes are now those of a zero.
    expect run_command("extract quakes A@1 {window(0, 2)}") == CommandResult {
      exit_code: 3,
      stdout: "time,value\n{at(0)},NaN\n{at(1)},2\n",
      stderr: damage_report(1),
    }

    record(packet(0, "4 2"))
    expect values(0, 2) == "4 2"
  })
}

test "gaps lists a damaged slot as missing, and reports it" with scenarios {
  with_tool(() => {
    // What's read after the damage, of another day and another channel, is sound.
    record(packet(0, "1 2 3 4") + seal("A@1 1970-01-02T00:00:00Z 0 1") + seal("B@1 {at(0)} 0 1"))
    for second in [1, 3] { damage(samples_file, 16 * second) }
    expect run_command("gaps quakes --from 1970-01-01 --to 1970-01-02T00:00:01Z") == CommandResult {
      exit_code: 3,
      stdout: """
        channel,from,to,samples
        A@1,{at(1)},{at(2)},1
        A@1,{at(3)},1970-01-02T00:00:00.000Z,86397
        B@1,{at(1)},1970-01-02T00:00:01.000Z,86400

        """,
      stderr: damage_report(2),
    }

    expect_output("gaps quakes A@1 {window(2, 3)}", gaps.header)
  })
}

test "conflicts lists the losers of a damaged winner, and reports its slot once" with scenarios {
  (first, second) = (packet(0, "1"), packet(0, "2"))
  with_tool(() => {
    record(first + second + packet(0, "3", revision: 1) + seal("B@1 {at(0)} 0 1"))
    damage(samples_file, 0)
    expect run_command("conflicts quakes {window(0, 1)}") == CommandResult {
      exit_code: 3,
      stdout: conflicts.header
        + "A@1,{at(0)},NaN,,,,1,0,0,{fingerprint_of(first)}\n"
        + "A@1,{at(0)},NaN,,,,2,0,0,{fingerprint_of(second)}\n",
      stderr: damage_report(1),
    }
  })
}

test "an overview counts a damaged slot as missing, and reports it" with scenarios {
  with_tool(() => {
    record(packet(0, "1 2 3 4 5 7"))
    for second in [0, 2] { damage(samples_file, 16 * second) }
    expect run_command("extract quakes A@1 {window(0, 6)} --every 3") == CommandResult {
      exit_code: 3,
      stdout: "{overview_header}{at(0)},NaN,NaN,NaN\n{at(3)},4,7,3\n",
      stderr: damage_report(2),
    }
  })
}

test "a file that's cut off within a slot has lost that sample, and no other" with scenarios {
  with_tool(() => {
    record(packet(0, "1 2"))
    bytes = recorded_bytes(samples_file)
    write_file(samples_file, bytes[..each(17..32)])
    expect values(0, 3) == "1 NaN NaN"
    expect run_command("gaps quakes {window(0, 3)}").stderr == damage_report(1)
    expect run_command("record quakes -", input: packet(1, "2")).stderr
      == "seismic: wrote over 1 damaged slot\n"
    expect values(0, 3) == "1 2 NaN"
  })
}

test "a withdrawal that covers nothing changes nothing, even at a damaged slot" with scenarios {
  with_tool(() => {
    record(packet(0, "1") + packet(0, "2", revision: 2) + packet(0, "2", revision: 1))
    damage(samples_file, 0)
    expect run_command(withdrawal(0, 1, "--revision 7"))
      == CommandResult { ..receipt(1, 0, 0), exit_code: 3, stderr: damage_report(1) }
    expect values(0, 1) == "NaN" and disputes() == "0:NaN>1"
  })
}

test "a damaged record of a loser is reported" with scenarios {
  with_tool(() => {
    record(packet(0, "1") + packet(0, "2", revision: 1))
    damage("quakes/A@1/1970-01-01.losers", each(0, 16))
    result = run_command("conflicts quakes {window(0, 1)}")
    expect result.exit_code == 3 and result.stdout == conflicts.header
  })
}

test "damage in a log that a withdrawal needs is reported" with scenarios {
  (log, correction) = each(("losers", "2 2 2"), ("agreed", "1 1 2"))
  with_tool(() => {
    record(packet(0, "1 1 1") + packet(0, correction, revision: 1))
    damage("quakes/A@1/1970-01-01.{log}", 16)
    expect run_command(withdrawal(0, 2, "--revision 1"))
      == CommandResult { ..receipt(1, 1, 1), exit_code: 3, stderr: damage_report(1) }
    expect values(0, 2) == "NaN 1"
    for query in ["extract", "extract --every 2", "gaps", "conflicts"][..] {
      result = run_command("{query} quakes A@1 {window(0, 3)}")
      expect result.exit_code == 3 and result.stderr == damage_report(1)
      expect run_command("{query} quakes A@1 {window(0, 3)} --raw").exit_code
        == if query == "conflicts" and log == "losers" { 3 } else { 0 }
    }
  })
}

test "a log that has lost its last byte doesn't give a false zero without a warning"
    with scenarios {
  log = "quakes/A@1/1970-01-01.losers"
  with_tool(() => {
    record(packet(0, "0") + packet(0, "500", revision: 1) + packet(0, "9", revision: 2))
    bytes = recorded_bytes(log)
    write_file(log, bytes[..bytes.size - 1])
    expect run_command("conflicts quakes {window(0, 1)}").exit_code == 3 and disputes() == "0:9>0"
    expect run_command(withdrawal(0, 1, "--revision 2"))
      == CommandResult { ..receipt(1, 1, 0), exit_code: 3, stderr: damage_report(1) }
    expect run_command("extract quakes A@1 {window(0, 1)}")
      == CommandResult { exit_code: 3, stdout: "time,value\n{at(0)},0\n", stderr: damage_report(1) }
  })
}

test "a torn log is reported until a recorder drops its end, and says so" with scenarios {
  (minute, log) = ("2027-01-05T10:00", "q/ALPS@1/2027-01-05.losers")
  asked = "--from {minute}:00Z --to {minute}:03Z"
  with_tool(() => {
    write_file(log, "torn")
    expect_output(
      "record q -",
      "packets filed: 1, refused: 0, new samples: 3, conflicts: 0\n",
      input: "$ALPS@1 {minute}:00.000000000Z 0 12 0 -7*ce3aa606\n",
    )
    expect run_command("conflicts q {asked}")
      == CommandResult { exit_code: 3, stdout: conflicts.header, stderr: damage_report(1) }
    expect_output(
      "extract q ALPS@1 {asked}",
      "time,value\n{minute}:00.000Z,12\n{minute}:01.000Z,0\n{minute}:02.000Z,-7\n",
    )

    input = "$ALPS@1 {minute}:01.000000000Z 1 500*a22f7021\n"
      + "$ALPS@1 {minute}:01.000000000Z 2 9*dd76c88a\n"
    expect run_command("record q -", input: input) == CommandResult {
      stdout: "packets filed: 2, refused: 0, new samples: 0, conflicts: 2\n",
      stderr: torn_report(log),
    }

    kept = "ALPS@1,{minute}:01.000Z,9,2,0,76c88a"
    expect_output(
      "conflicts q {asked}",
      "{conflicts.header}{kept},0,0,0,3aa606\n{kept},500,1,0,2f7021\n",
    )
    expect_output(
      "withdraw q ALPS@1 {asked} --revision 2 --reason faulty",
      "withdrawal 1: samples replaced: 1, now missing: 0\n",
    )
  })
}

type Cut = Int where 1 <= it < 32
type LogName = losers | agreed

// The window has two pieces at 1 Hz, and each of them has a loser and a reading that agreed.
test "a log that ends within a record is read just as if that record were damaged" (
  name: LogName,
  cut: Cut,
  is_zeroed: Bool,
  is_withdrawn: Bool,
) with scenarios {
  starts = ["1970-01-01T00:00:00Z", "1970-01-01T18:12:20Z"][..]
  asked = "A@1 --from 1970-01-01 --to 1970-01-01T18:12:22Z"
  with_tool(() => {
    input = starts.map(start => seal("A@1 {start} 0 1 1") + seal("A@1 {start} 1 1 2")).join("")
    for archive in ["torn", "damaged"][..] {
      expect run_command("record {archive} -", input: input).exit_code == 0
      if is_withdrawn {
        expect run_command("withdraw {archive} {asked} --revision 1 --reason bad").exit_code == 0
      }
    }

    log = "A@1/1970-01-01.{name.name}"
    var bytes = recorded_bytes("torn/{log}")
    if is_zeroed { bytes[32..].fill(0) }
    write_file("torn/{log}", bytes[..64 - cut])
    damage("damaged/{log}", 48)
    for command in [
      "conflicts",
      "conflicts --raw",
      "gaps",
      "gaps --raw",
      "extract --every 9999",
      "withdraw --revision 1 --reason bad",
    ][..] {
      expect run_command("{command} torn {asked}") == run_command("{command} damaged {asked}")
    }
  })
}

test "a recorder says so just if it drops a torn end, even if it then fails" with scenarios {
  (name, is_needed) = (each(LogName.all), each(true, false))
  (is_marked, is_failing) = (each(false, true), each(false, true))
  log = "quakes/A@1/1970-01-01.{name.name}"
  value = if (name is :losers) == is_needed { "2" } else { "1" }
  with_tool(() => {
    record(packet(0, "1"))
    write_file(log, "torn")
    if is_marked { write_file("quakes/A@1/1970-01-01.unsynced", "") }
    if is_failing { set_disk_fault(:error_after(each(0..6)), optional: true) }
    result = run_command("record quakes -", input: packet(0, value, revision: 1))
    is_dropped = read_file_bytes(log)?.size != 4
    expect result.stderr.starts_with(torn_report(log)) == is_dropped
    if not is_failing {
      expect is_dropped == is_needed and result.exit_code == 0
      expect result.stderr.lines().size == if is_dropped { 1 } else { 0 }
    }
  })
}
