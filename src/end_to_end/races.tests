// Commands that run at the same time.
import tasks
import server/scenarios { check_concurrent, run_command, write_file }
import ./helpers {
  Obstacle, all_queries, disputes, packet, receipt, record, record_and_withdraw, seal, values,
  with_tool, withdrawal,
}

// Commands that may run at the same time. The two files overlap, and disagree at second 1.
table Concurrent | arguments: Str {
  record_one     | "record quakes one"
  record_other   | "record quakes other"
  extract        | "extract quakes A@1 --from 1970-01-01 --to 1970-01-01T00:00:05Z"
  gaps           | "gaps quakes --from 1970-01-01 --to 1970-01-01T00:00:05Z"
  conflicts      | "conflicts quakes --from 1970-01-01 --to 1970-01-01T00:00:05Z"
}

test "two commands at once act as if one ran after the other" with scenarios {
  (first, second) = (each(Concurrent.all), each(Concurrent.record_one, :record_other))
  with_tool(() => {
    record(packet(0, "0 1"))
    write_file("one", packet(1, "2 2", revision: 1))
    write_file("other", packet(1, "3 2 3", revision: 2))
    reads: List<Text> = [Concurrent.extract.arguments, Concurrent.conflicts.arguments]
    if each(true, false) {
      check_concurrent(first.arguments, second.arguments, reads)
    } else {
      check_concurrent(second.arguments, first.arguments, reads)
    }
  })
}

// A review that read the log before the recorder, and the samples after it, would list 1 as lost to
// 3, and leave out 2.
test "a review sees the losers and the samples of one moment" with scenarios {
  with_tool(() => {
    record(packet(1, "1") + packet(1, "2", revision: 1))
    write_file("one", packet(1, "3", revision: 2))
    if each(false, true) { write_file("quakes/A@1/1970-01-01.unsynced", "") }
    (review, recorder) = (Concurrent.conflicts.arguments, Concurrent.record_one.arguments)
    (first, second) = each((review, recorder), (recorder, review))
    check_concurrent(first, second, [Concurrent.conflicts.arguments])
  })
}

test "three recorders at once leave every sample and every loser" with scenarios {
  with_tool(() => {
    simulate(
      only: [],
      () => tasks.each_index(3, i => record(packet(i, "{i} {i} {i}", revision: i))),
    )
    expect values(0, 6) == "0 1 2 2 2 NaN"
    expect disputes() == "1:1>0 2:2>0 2:2>1 3:2>1"
  })
}

test "three recorders at once go on past the same blocked day" with scenarios {
  with_tool(() => {
    Obstacle.link.put("quakes/A@1/1969-12-31.samples")
    simulate(only: [], () => tasks.each_index(3, i => {
      input = seal("A@1 1969-12-31T23:59:59Z {i} {i} {i}") + packet(i + 1, "7")
      result = run_command("record quakes -", input: input)
      expect result.exit_code == 1 and result.stdout.starts_with("packets filed: 1, refused: 1,")
    }))

    expect values(0, 5) == "2 7 7 7 NaN" and disputes() == "0:2>0 0:2>1"
  })
}

test "a withdraw or a restore, and any other command, act as if one ran after the other"
    with scenarios {
  commands =
    [withdrawal(1, 4, "--revision 1"), "restore quakes A@1 1", "record quakes late"] + all_queries()
  (one, other) = (commands[each(0..2)], commands[each(0..6)])
  with_tool(() => {
    record_and_withdraw()
    write_file("late", packet(2, "3 3", revision: 1))
    if each(true, false) {
      check_concurrent(one, other, all_queries())
    } else {
      check_concurrent(other, one, all_queries())
    }
  })
}

test "three withdrawals at once get a number each, and count each sample once" with scenarios {
  with_tool(() => {
    record(packet(0, "1 1"))
    results = simulate(only: [], () => tasks.map([0, 1, 2], _ => run_command(withdrawal(0, 2))))
    expect results.sorted_by(result => result.stdout[..])
      == [receipt(1, 0, 2), receipt(2, 0, 0), receipt(3, 0, 0)]
  })
}
