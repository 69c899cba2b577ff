// What `extract`, `gaps` and `conflicts` print of a sound archive.
import server/scenarios { CommandResult, run_command, write_file }
import /src/conflicts
import /src/gaps
import ./helpers {
  at, expect_output, fingerprint_of, four_seconds, packet, record, seal, values, window, with_tool,
}

test "a window that starts within a second before 1970 has the right times" with scenarios {
  with_tool(() => {
    record(seal("B@2 {at(0)} 0 7"))
    expect_output(
      "extract quakes B@2 --from 1969-12-31T23:59:59.5Z --to 1970-01-01T00:00:00.5Z",
      "time,value\n1969-12-31T23:59:59.500Z,NaN\n{at(0)},7\n",
    )
  })
}

test "gaps lists each missing stretch of each channel" with scenarios {
  with_tool(() => {
    record(packet(5, "0") + packet(1, "0 0") + seal("B@2 {at(0)} 0 1 2 3"))
    for name in ["notes.txt", "C@1"] { write_file("quakes/{name}", "not a channel") }
    expect_output(
      "gaps quakes {window(0, 8)}",
      """
        channel,from,to,samples
        A@1,{at(0)},{at(1)},1
        A@1,{at(3)},{at(5)},2
        A@1,{at(6)},{at(8)},2
        B@2,1970-01-01T00:00:01.500Z,{at(8)},13

        """,
    )

    expect_output("gaps quakes A@1 {window(1, 3)}", gaps.header)
    expect_output("gaps quakes {window(4, 4)}", gaps.header)
  })
}

test "a gap is one row, however many days and files it crosses" with scenarios {
  with_tool(() => {
    record(packet(0, "1") + seal("A@1 1970-01-04T00:00:01Z 0 1"))
    expect_output(
      "gaps quakes --from 0000-01-01 --to 9999-12-31",
      """
        channel,from,to,samples
        A@1,0000-01-01T00:00:00.000Z,{at(0)},62167219200
        A@1,{at(1)},1970-01-04T00:00:01.000Z,259200
        A@1,1970-01-04T00:00:02.000Z,9999-12-31T00:00:00.000Z,253401955198

        """,
    )
  })
}

test "a channel that has never reported is one long gap" with scenarios {
  with_tool(() => {
    record("")
    expect run_command("gaps quakes C@10 {window(0, 2)}") == CommandResult {
      stdout: "{gaps.header}C@10,{at(0)},{at(2)},20\n",
      stderr: "seismic: \"C@10\" has never reported\n",
    }
  })
}

test "a correction wins in either order, and the loser is kept once" with scenarios {
  (first, correction) = (packet(1, "0 9 9"), packet(2, "0 9 4", revision: 1))
  lines = if each(true, false) { [first, correction, first] } else { [correction, first, first] }
  with_tool(() => {
    for line in lines { record(line) }
    expect values(0, 6) == "NaN 0 0 9 4 NaN"
    row = "A@1,{at(2)},0,1,0,{fingerprint_of(correction)},9,0,0,{fingerprint_of(first)}\n"
    expect_output("conflicts quakes {window(0, 6)}", conflicts.header + row)
    expect_output("conflicts quakes {window(0, 2)}", conflicts.header)
    expect_output("conflicts quakes {window(3, 6)}", conflicts.header)
  })
}

test "the wrong folder doesn't look like a perfect record" with scenarios {
  with_tool(() => {
    write_file("field/quakes/notes.txt", "not an archive\n")
    expect run_command("gaps field {four_seconds}")
      == CommandResult { exit_code: 1, stderr: "seismic: no channel has reported\n" }
    expect run_command("gaps field ALPS@1 {four_seconds}") == CommandResult {
      stdout: "{gaps.header}ALPS@1,2027-01-05T10:00:00.000Z,2027-01-05T10:00:04.000Z,4\n",
      stderr: "seismic: \"ALPS@1\" has never reported\n",
    }
  })
}

test "with no channel named, a listing succeeds just if the folder has one" with scenarios {
  query = each("gaps", "conflicts")
  stray = each("", "notes.txt", "A@1", "A@0/x", ".pipes/1-2", "inner/A@1/1970-01-01.samples")
  has_channel = each(false, true)
  with_tool(() => {
    record(if has_channel { seal("B@1 {at(0)} 0 1") } else { "" })
    if not stray.is_empty() { write_file("quakes/{stray}", "") }
    expect run_command("{query} quakes {window(0, each(0, 1))}")
      == if has_channel {
        CommandResult { stdout: if query == "gaps" { gaps.header } else { conflicts.header } }
      } else {
        CommandResult { exit_code: 1, stderr: "seismic: no channel has reported\n" }
      }
  })
}
