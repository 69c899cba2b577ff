// Filing packets, and stopping a recorder.
import unix
import server/scenarios {
  CommandResult, power_loss, run_command, set_disk_fault, start_command, wait, write_file,
}
import /src/gaps
import ./helpers {
  at, expect_output, fingerprint_of, packet, record, samples_file, seal, values, window, with_tool,
}

test "zeros and missing samples stay distinct within one block" with scenarios {
  with_tool(() => {
    write_file("late", packet(4, "0 -3") + packet(1, "0 0") + packet(4, "0 -3"))
    expect_output(
      "record quakes late",
      "packets filed: 3, refused: 0, new samples: 4, conflicts: 0\n",
    )
    expect values(0, 7) == "NaN 0 0 NaN 0 -3 NaN"
    expect_output("extract quakes A@1 {window(2, 4)}", "time,value\n{at(2)},0\n{at(3)},NaN\n")
  })
}

test "the details keep a timestamp that fell between samples" with scenarios {
  with_tool(() => {
    line = seal("B@4 1970-01-01T00:00:00.7Z 2 8 9")
    record(line)
    fingerprint = fingerprint_of(line)
    expect_output(
      "extract quakes B@4 --details --from 1970-01-01T00:00:00.3Z --to 1970-01-01T00:00:01.1Z",
      """
        time,value,revision,shift_ns,packet
        1970-01-01T00:00:00.500Z,NaN,,,
        1970-01-01T00:00:00.750Z,8,2,-50000000,{fingerprint}
        1970-01-01T00:00:01.000Z,9,2,-50000000,{fingerprint}

        """,
    )
  })
}

test "a refused packet is reported, and the others are filed" with scenarios {
  with_tool(() => {
    expect run_command("record quakes -", input: packet(0, "123")[..32] + packet(1, "5"))
      == CommandResult {
        exit_code: 3,
        stdout: "packets filed: 1, refused: 1, new samples: 1, conflicts: 0\n",
        stderr: "seismic: -: refused the packet at byte 0: it doesn't end with * and a checksum of 8 hex digits\n",
      }

    expect values(0, 2) == "NaN 5"
  })
}

test "the last packet needs no newline, and is refused if it's torn" with scenarios {
  with_tool(() => {
    record(packet(0, "1").trim())
    expect run_command("record quakes -", input: packet(1, "2")[..30]).exit_code == 3
    expect values(0, 2) == "1 NaN"
  })
}

test "the simulator's packets can be recorded, at either end of time" with scenarios {
  asked = each(
    "A@3 --from 0000-01-01 --to 0000-01-01T00:01:00Z",
    "A@3 --from 9999-12-31 --to 9999-12-31T00:01:00Z",
  )
  with_tool(() => {
    record(run_command("simulate {asked} --perfect").stdout)
    expect_output("gaps quakes {asked}", gaps.header)
  })
}

test "a recorder files each packet as it comes, and a signal loses none" with scenarios {
  (signal, exit_code) = each((unix.SignalKind.hup, 129), (:int, 130), (:term, 143))
  with_tool(() => {
    process = start_command("record quakes -")
    process.type_text(packet(0, "1"))
    wait(1s)
    expect values(0, 2) == "1 NaN"
    process.type_text(packet(1, "2"))
    process.signal(signal)
    expect process.wait_for_exit(1m) == exit_code
    expect process.stdout() == "packets filed: 2, refused: 0, new samples: 2, conflicts: 0\n"
    power_loss()
    expect values(0, 2) == "1 2"
  })
}

test "a recorder that's told to stop waits 30 s for its turn, and no longer" with scenarios {
  with_tool(() => {
    record(packet(0, "1"))

    // The first recorder hangs on the disk while it has the lock, and the second waits for that.
    set_disk_fault(:stalled(samples_file))
    processes = [1, 2].map(second => {
      process = start_command("record quakes -")
      process.type_text(packet(second, "2"))
      wait(1s)
      process
    })

    for process in processes { process.signal(:term) }
    expect processes[1].wait_for_exit(29s) is none
    is_in_time = each(true, false)
    if not is_in_time { expect processes[1].wait_for_exit(2s) == 143 }
    set_disk_fault(:ok)
    for process in processes { expect process.wait_for_exit(1s) == 143 }
    if is_in_time { expect values(0, 3) == "1 2 2" } else { expect values(2, 3) == "NaN" }
  })
}

test "a station that goes on sending doesn't hold up a recorder's stop" with scenarios {
  with_tool(() => {
    process = start_command("record quakes -")
    wait(1s)
    process.type_text(packet(0, "1"))
    process.signal(:term)
    for _ in 0..200 {
      if process.wait_for_exit(5ms) is none { process.type_text(packet(0, "1")) }
    }

    expect process.exit_code() == 143 and values(0, 1) == "1"
  })
}
