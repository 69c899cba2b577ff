// Command lines that are refused, and those that only look wrong.
import server/scenarios { CommandResult, read_file_bytes, run_command }
import ./helpers { at, expect_output, ledger_path, packet, record, window, with_tool }

test "a mistake on the command line is refused" with scenarios {
  with_tool(() => {
    expect run_command("extract nowhere A@1 {window(0, 1)}")
      == CommandResult { exit_code: 1, stderr: "seismic: \"nowhere\": no such file or folder\n" }
    expect run_command("record quakes nothing").exit_code == 1
    expect run_command("record quakes").exit_code == 2
    expect run_command("record quakes - -").exit_code == 2
    expect run_command("extract quakes A {window(0, 1)}").exit_code == 2
    expect run_command("extract quakes A@1 {window(1, 0)}").stderr.contains("--from is after --to")
  })
}

test "a wrong --every is refused by name, and nothing is printed" with scenarios {
  with_tool(() => {
    record(packet(0, "1"))
    for rest in [
      "0", "86401", "-1", "1.5", "2.0", "1e1", "0x10", "60s", "99999999999999999999", "''", "",
      "2 --details", "--details",
    ][..] {
      result = run_command("extract quakes A@1 {window(0, 4)} --every {rest}")
      expect result.exit_code == 2 and result.stdout == ""
      expect result.stderr.lines()[0].contains("--every")
    }
  })
}

test "an option that's given two values is refused by name, in every command" with scenarios {
  asked = window(0, 2)
  commands = [
    "extract quakes A@1 {asked} --every 3",
    "gaps quakes {asked}",
    "conflicts quakes {asked}",
    "withdrawals quakes {asked}",
    "withdraw quakes A@1 {asked} --revision 2 --packet 00000a --reason bad",
    "simulate A@1 {asked} --seed 2",
  ]

  with_tool(() => {
    record(packet(0, "1") + packet(0, "2", revision: 2))
    for command in commands {
      words = command.words().list()
      for i, option in words {
        if not option.starts_with("--") { continue }
        other = match option {
          "--from" | "--to" => at(1)
          "--packet" => "00000b"
          else => "1"
        }

        for again in ["{option} {words[i + 1]}", "{option} {other}", "{option}={other}"] {
          result = run_command("{command} {again}")
          expect result.exit_code == 2 and result.stdout == ""
          expect result.stderr.lines()[0].contains(option)
        }
      }
    }

    expect read_file_bytes(ledger_path) is none
  })
}

test "a flag may be repeated, since no value is lost" with scenarios {
  (command, flag) = each(
    ("record quakes -", "--once"),
    ("extract quakes A@1 {window(0, 2)}", "--details"),
    ("extract quakes A@1 {window(0, 2)}", "--raw"),
    ("gaps quakes {window(0, 2)}", "--raw"),
    ("simulate A@1 {window(0, 2)}", "--perfect"),
  )

  with_tool(() => {
    record(packet(0, "1"))
    expect_output("{command} {flag} {flag}", run_command("{command} {flag}").stdout)
  })
}

test "a window that ends before it starts is refused, in every command" with scenarios {
  command = each(
    "extract nowhere A@1",
    "extract nowhere A@1 --every 2 --details",
    "gaps nowhere",
    "conflicts nowhere",
    "withdrawals nowhere",
    "withdraw nowhere A@1 --reason ''",
    "simulate A@1",
  )

  with_tool(() => {
    expect run_command("{command} {window(1, 0)}")
      == CommandResult { exit_code: 2, stderr: "seismic: --from is after --to (see --help)\n" }
  })
}

test "a value that's wrong by itself is named before a window that's backward" with scenarios {
  (command, option) = each(
    ("extract nowhere A@1", "--every"),
    ("withdraw nowhere A@1 --reason bad", "--revision"),
    ("withdraw nowhere A@1 --reason bad", "--packet"),
    ("simulate A@1", "--seed"),
  )

  with_tool(() => {
    result = run_command("{command} {window(1, 0)} {option} x")
    expect result.exit_code == 2 and result.stderr.starts_with("seismic: {option} ")
  })
}
