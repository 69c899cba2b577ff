// `withdraw`, `restore` and `withdrawals`.
import server/scenarios { CommandResult, read_file_bytes, run_command, write_file }
import /src/conflicts
import /src/gaps
import /src/withdrawals
import ./helpers {
  at, disputes, expect_output, fingerprint_of, ledger_path, overview_header, packet, receipt,
  record, seal, values, window, with_tool, withdrawal,
}

test "an unplugged sensor's zeros are withdrawn, however late they come" with scenarios {
  with_tool(() => {
    record(packet(0, "5 0 0"))
    expect run_command(withdrawal(1, 5)) == receipt(1, replaced: 0, missing: 2)
    expect run_command(withdrawal(1, 5)) == receipt(2, replaced: 0, missing: 0)
    record(packet(2, "0 0 0 6", revision: 9))
    expect values(0, 6) == "5 NaN NaN NaN NaN 6"
    expect_output("gaps quakes {window(0, 6)}", "{gaps.header}A@1,{at(1)},{at(5)},4\n")
    expect_output("gaps quakes {window(0, 6)} --raw", gaps.header)
    expect_output("extract quakes A@1 {window(1, 2)} --raw", "time,value\n{at(1)},0\n")
  })
}

test "a wrong clock and a faulty correction are withdrawn, and one is restored" with scenarios {
  minute = "2027-01-05T10:00"
  slow = "$ALPS@1 {minute}:00.000000000Z 0 0 90 5 0*12f2e8c6\n"
  with_tool(() => {
    expect_output(
      "record q -",
      "packets filed: 3, refused: 0, new samples: 7, conflicts: 3\n",
      input: slow
        + "$ALPS@1 {minute}:02.000000000Z 1 0 90 5 0*10a65011\n"
        + "$ALPS@1 {minute}:04.000000000Z 2 5 30000 7*c6fd34e1\n",
    )
    expect_output(
      "withdraw q ALPS@1 --from {minute}:00Z --to {minute}:08Z --revision 0 "
        + `--reason 'clock 2 s slow, log says "no GPS"'`,
      "withdrawal 1: samples replaced: 0, now missing: 2\n",
    )
    expect_output(
      "withdraw q ALPS@1 --from {minute}:02.5Z --to {minute}:20Z --packet FD34E1 "
        + "--reason 'faulty correction'",
      "withdrawal 2: samples replaced: 2, now missing: 1\n",
    )
    expect_output(
      "record q -",
      "packets filed: 2, refused: 0, new samples: 2, conflicts: 2\n",
      input: slow + "$ALPS@1 {minute}:07.000000000Z 0 3 0*df7c8bf7\n",
    )
    expect_output(
      "extract q ALPS@1 --from {minute}:00Z --to {minute}:09Z --details",
      """
        time,value,revision,shift_ns,packet
        {minute}:00.000Z,NaN,,,
        {minute}:01.000Z,NaN,,,
        {minute}:02.000Z,0,1,0,a65011
        {minute}:03.000Z,90,1,0,a65011
        {minute}:04.000Z,5,1,0,a65011
        {minute}:05.000Z,0,1,0,a65011
        {minute}:06.000Z,NaN,,,
        {minute}:07.000Z,NaN,,,
        {minute}:08.000Z,0,0,0,7c8bf7

        """,
    )
    for _ in 0..2 {
      expect_output("restore q ALPS@1 2", "withdrawal 2: restored\n")
    }

    expect_output(
      "conflicts q --from {minute}:00Z --to {minute}:09Z",
      conflicts.header + "ALPS@1,{minute}:05.000Z,30000,2,0,fd34e1,0,1,0,a65011\n",
    )
    expect_output(
      "withdrawals q --from {minute}:07Z --to {minute}:09Z",
      """
        channel,number,from,to,revision,packet,state,reason
        ALPS@1,1,{minute}:00.000Z,{minute}:08.000Z,0,,active,"clock 2 s slow, log says ""no GPS""\"
        ALPS@1,2,{minute}:03.000Z,{minute}:20.000Z,,fd34e1,restored,faulty correction

        """,
    )
  })
}

test "a loser that's withdrawn gives way to one that agreed with it, in any order" with scenarios {
  lines = [packet(0, "1"), packet(0, "1", revision: 1), packet(0, "2", revision: 2)]
  (first, step) = (each(0..3), each(1, 2))
  with_tool(() => {
    for i in 0..3 { record(lines[(first + i * step) % 3]) }
    before = run_command("conflicts quakes {window(0, 1)}")
    expect run_command(withdrawal(0, 1, "--revision 1")) == receipt(1, replaced: 0, missing: 0)
    row = "A@1,{at(0)},2,2,0,{fingerprint_of(lines[2])},1,0,0,{fingerprint_of(lines[0])}\n"
    expect_output("conflicts quakes {window(0, 1)}", conflicts.header + row)
    expect run_command(withdrawal(0, 1, "--revision 2")) == receipt(2, replaced: 1, missing: 0)
    expect disputes() == "" and run_command("conflicts quakes {window(0, 1)} --raw") == before
  })
}

test "a withdrawal that's refused changes nothing" with scenarios {
  with_tool(() => {
    record(packet(0, "1"))
    write_file("quakes/FILE@1", "")
    for options in [
      "--revision 255", "--revision -1", "--revision x", "--packet fd34e", "--packet 0fd34e1",
      "--packet +d34e1", "--packet fd34eg", "--raw",
    ][..] {
      expect run_command(withdrawal(0, 1, options)).exit_code == 2
    }

    for reason in ["", "a".repeat(201), "a\tb", "a\nb", "\u{7f}", "\u{85}"] {
      expect run_command("withdraw quakes A@1 {window(0, 1)} --reason '{reason}'").exit_code == 2
    }

    for asked in [window(1, 1), window(1, 0), "--from 1970-01-01T00:00:00.1Z --to {at(1)}"] {
      expect run_command("withdraw quakes A@1 {asked} --reason bad").exit_code == 2
    }

    expect run_command("withdraw quakes A@1 {window(0, 1)}").exit_code == 2
    for place in ["nowhere A@1", "quakes B@1", "quakes FILE@1"][..] {
      result = run_command("withdraw {place} {window(0, 1)} --reason bad")
      expect result.exit_code == 1 and result.stdout == ""
    }

    expect run_command("gaps nowhere A@1 {window(0, 1)}").exit_code == 1
    expect_output("gaps quakes {window(0, 1)}", gaps.header)
    expect read_file_bytes(ledger_path) is none
  })
}

test "a restore of what isn't there fails, and changes nothing" with scenarios {
  with_tool(() => {
    record(packet(0, "1"))
    expect run_command("restore quakes A@1 1")
      == CommandResult { exit_code: 1, stderr: "seismic: the channel has no withdrawal 1\n" }
    expect read_file_bytes(ledger_path) is none
    expect run_command(withdrawal(0, 1)) == receipt(1, replaced: 0, missing: 1)
    for asked in ["quakes A@1 0", "quakes A@1 -1", "quakes A@1 2", "quakes B@1 1", "no A@1 1"][..] {
      result = run_command("restore {asked}")
      expect result.exit_code == 1 and result.stdout == ""
    }

    expect values(0, 1) == "NaN"
  })
}

test "a withdrawal is listed whole, with its reason, if it shares a sample time" with scenarios {
  longest = "é".repeat(200)
  (reason, cell) =
    each((longest[..], longest[..]), ("-x", "-x"), (" ", " "), (",", `","`), (`"`, `""""`))
  with_tool(() => {
    record(packet(0, "1"))
    expect run_command("withdraw quakes A@1 {window(2, 4)} --packet 00000A --reason '{reason}'")
      == receipt(1, replaced: 0, missing: 0)
    row = "A@1,1,{at(2)},{at(4)},,00000a,active,{cell}\n"
    for (from, to) in [(0, 3), (3, 9)] {
      expect_output("withdrawals quakes {window(from, to)}", withdrawals.header + row)
    }

    for (from, to) in [(0, 2), (3, 3), (4, 9)] {
      expect_output("withdrawals quakes {window(from, to)}", withdrawals.header)
    }
  })
}

test "withdrawals chooses and orders its channels as gaps does" with scenarios {
  with_tool(() => {
    record("")
    expect run_command("withdrawals quakes {window(0, 1)}")
      == CommandResult { exit_code: 1, stderr: "seismic: no channel has reported\n" }
    rows = ["B@1", "A@1"].map(channel => {
      record(seal("{channel} {at(0)} 0 1"))
      expect run_command("withdraw quakes {channel} {window(0, 1)} --reason bad")
        == receipt(1, 0, 1)
      "{channel},1,{at(0)},{at(1)},,,active,bad\n"
    })

    expect_output("withdrawals quakes {window(0, 1)}", withdrawals.header + rows[1] + rows[0])
    expect run_command("withdrawals quakes B@1 C@1 A@1 {window(0, 1)}") == CommandResult {
      stdout: withdrawals.header + rows.join(""),
      stderr: "seismic: \"C@1\" has never reported\n",
    }
  })
}

// The second and third packets are as far from the grid, on either side. The fourth is torn, and
// the last agrees with the faulty correction at midnight.
test "a faulty correction is withdrawn from among late, torn and off-grid packets" with scenarios {
  (eve, day) = ("2027-01-05T23:59", "2027-01-06T00:00")
  asked = "--from {eve}:57.000Z --to {day}:01.000Z"
  with_tool(() => {
    write_file(
      "late",
      "$ALPS@2 {eve}:57.250000000Z 0 0 0 4 6*1e7ad1b1\n"
        + "$ALPS@2 {eve}:58.600000000Z 0 5 6*784c7072\n"
        + "$ALPS@2 {eve}:58.400000000Z 0 3*d0ea3af2\n"
        + "$ALPS@2 {day}:01.000000000Z 0 123"
        + "$ALPS@2 {eve}:59.000000000Z 1 900 0 -2*359717ee\n"
        + "$ALPS@2 {day}:00.000000000Z 0 -2 1*391a8760\n",
    )
    expect run_command("record q late") == CommandResult {
      exit_code: 3,
      stdout: "packets filed: 5, refused: 1, new samples: 7, conflicts: 3\n",
      stderr: "seismic: late: refused the packet at byte 164: "
        + "it doesn't end with * and a checksum of 8 hex digits\n",
    }

    expect_output(
      "extract q ALPS@2 --from {eve}:57.000Z --to {day}:01.500Z --details",
      """
        time,value,revision,shift_ns,packet
        {eve}:57.000Z,NaN,,,
        {eve}:57.500Z,0,0,-250000000,7ad1b1
        {eve}:58.000Z,0,0,-250000000,7ad1b1
        {eve}:58.500Z,5,0,100000000,4c7072
        {eve}:59.000Z,900,1,0,9717ee
        {eve}:59.500Z,0,1,0,9717ee
        {day}:00.000Z,-2,1,0,9717ee
        {day}:00.500Z,1,0,0,1a8760
        {day}:01.000Z,NaN,,,

        """,
    )
    expect run_command("withdraw q ALPS@2 {asked} --revision 1 --reason faulty")
      == receipt(1, replaced: 2, missing: 1)

    remaining = conflicts.header
      + "ALPS@2,{eve}:58.500Z,5,0,100000000,4c7072,3,0,-100000000,ea3af2\n"
      + "ALPS@2,{eve}:58.500Z,5,0,100000000,4c7072,4,0,-250000000,7ad1b1\n"
    expect_output("conflicts q {asked}", remaining)
    expect_output(
      "conflicts q {asked} --raw",
      "{remaining}ALPS@2,{eve}:59.000Z,900,1,0,9717ee,6,0,100000000,4c7072\n",
    )

    overview = "extract q ALPS@2 --from {eve}:57.500Z --to {day}:01.000Z --every 1"
    (first, last) = ("{overview_header}{eve}:57.500Z,0,0,0\n", "{day}:00.500Z,1,1,0\n")
    expect_output(overview, "{first}{eve}:58.500Z,5,6,1\n{eve}:59.500Z,NaN,NaN,NaN\n{last}")
    expect_output(
      "{overview} --raw",
      "{first}{eve}:58.500Z,5,900,895\n{eve}:59.500Z,-2,0,2\n{last}",
    )
    expect_output(
      "gaps q --from 2027-01-04 --to 2027-01-08",
      """
        channel,from,to,samples
        ALPS@2,2027-01-04T00:00:00.000Z,{eve}:57.500Z,345595
        ALPS@2,{eve}:59.500Z,{day}:00.000Z,1
        ALPS@2,{day}:01.000Z,2027-01-08T00:00:00.000Z,345598

        """,
    )
  })
}
