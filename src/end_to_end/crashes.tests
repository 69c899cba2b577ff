// Kills, power cuts and disk errors.
import server/scenarios { check_all_or_nothing, power_loss, run_command, write_file }
import ./helpers {
  all_queries, at, damage_report, disputes, expect_output, packet, record, record_and_withdraw,
  values, window, with_tool, withdrawal,
}

test "whatever fails, no sample is made up and no value is lost" with scenarios {
  with_tool(() => {
    record(packet(0, "0 1 1", revision: 1))

    // These beat a sample, lose to one, fill a gap, and leave one.
    write_file("late", packet(1, "2", revision: 2) + packet(2, "3 0") + packet(5, "4"))
    result = simulate(() => run_command("record quakes late"))
    (finished, all_disputes) = ("0 2 1 0 NaN 4", "1:2>1 2:1>3")
    if result.exit_code == 0 {
      power_loss()
      expect values(0, 6) == finished and disputes() == all_disputes
    }

    now = values(0, 6).words().map(word => copy word)
    expect now[0] == "0" and now[2] == "1" and now[4] == "NaN"
    expect now[3] is "0" | "NaN" and now[5] is "4" | "NaN"

    // The beaten sample is up for review, or else it's still in place. It's read afresh, since the
    // simulation may cut the power between two commands, and so undo a write that wasn't synced.
    expect now[1] is "1" | "2"
    expect disputes().contains("1:2>1") or values(1, 2) == "1"

    // Sending the packets again finishes the work, for good.
    expect run_command("record quakes late").exit_code == 0
    power_loss()
    expect values(0, 6) == finished and disputes() == all_disputes
  })
}

test "whatever fails, a correction that's withdrawn gives way to what it replaced" with scenarios {
  with_tool(() => {
    record(packet(0, "1 1"))
    expect run_command(withdrawal(0, 3, "--revision 1")).exit_code == 0
    write_file("late", packet(0, "1 2 2", revision: 1))
    _ = simulate(() => run_command("record quakes late"))
    expect values(2, 3) == "NaN"

    // A write that's cut short can damage a slot, which is then missing, and is reported.
    result = run_command("extract quakes A@1 {window(0, 2)}")
    torn = result.stdout.count(",NaN\n")
    expect result.stdout.count(",1\n") == 2 - torn
    expect result.stderr == if torn == 0 { "" } else { damage_report(torn) }

    expect run_command("record quakes late").exit_code == 0
    power_loss()
    expect values(0, 3) == "1 1 NaN"
  })
}

test "whatever fails, a withdraw is wholly done or not done, and lasts once it has printed"
    with scenarios {
  is_first = each(true, false)
  with_tool(() => {
    if is_first { record(packet(0, "1 1 2")) } else { record_and_withdraw() }
    listing = "withdrawals quakes {window(0, 5)}"
    before = run_command(listing).stdout
    result = simulate(() => run_command(withdrawal(1, 3)))
    power_loss()
    if result.stdout.is_empty() and values(0, 3) == "1 1 2" {
      expect_output(listing, before)
    } else {
      number = if is_first { 1 } else { 2 }
      expect_output(listing, "{before}A@1,{number},{at(1)},{at(3)},,,active,bad\n")
      expect values(0, 3) == "1 NaN NaN"
    }
  })
}

test "whatever fails, a restore is wholly done or not done" with scenarios {
  with_tool(() => {
    record_and_withdraw()
    check_all_or_nothing("restore quakes A@1 1", reads: all_queries())
  })
}
