// `extract --every`.
import server/scenarios { CommandResult, run_command }
import ./helpers {
  Obstacle, at, expect_output, overview_header, packet, record, samples_file, seal, window,
  with_tool,
}
import ./model { model_time }

test "an overview's intervals begin at the first sample time, and run across midnight"
    with scenarios {
  (eve, day, morning) = ("2027-01-05T23:59", "2027-01-06T00:00", "2027-01-05T10:00")
  with_tool(() => {
    expect_output(
      "record q -",
      "packets filed: 4, refused: 0, new samples: 22, conflicts: 1\n",
      input: "$ALPS@2 {day}:01.000000000Z 0 -40 12 -3 5 2 1*aaff1e48\n"
        + "$ALPS@2 {eve}:57.000000000Z 0 0 0 0 0 4 -9 30000 70*e61c5114\n"
        + "$ALPS@2 {day}:00.000000000Z 1 85*2c1ad50b\n"
        + "$COAST@3 {morning}:00.000000000Z 0 9 -7 -5 -6 2147483647 0 -2147483648 8*9f488b9f\n",
    )
    expect_output(
      "extract q ALPS@2 --from {eve}:57.0Z --to {day}:04.0Z --every 2",
      """
        time,min,max,swing
        {eve}:57.000Z,0,0,0
        {eve}:59.000Z,-9,85,94
        {day}:01.000Z,-40,12,52
        {day}:03.000Z,1,2,1

        """,
    )
    expect_output(
      "extract q ALPS@2 --from {eve}:58.2Z --to {day}:03.0Z --every 3",
      "{overview_header}{eve}:58.500Z,-40,85,125\n{day}:01.500Z,-3,12,15\n",
    )
    expect_output(
      "extract q ALPS@2 --from {eve}:57.0Z --to {day}:01.0Z --every 86400",
      "{overview_header}{eve}:57.000Z,-9,85,94\n",
    )
    expect_output(
      "extract q COAST@3 --from {morning}:00.1Z --to {morning}:02.5Z --every 1",
      """
        time,min,max,swing
        {morning}:00.333333333Z,-7,-5,2
        {morning}:01.333333333Z,-2147483648,2147483647,4294967295
        {morning}:02.333333333Z,8,8,0

        """,
    )
    expect_output(
      "extract q ALPS@2 --from {day}:00.1Z --to {day}:00.4Z --every 60",
      overview_header,
    )
  })
}

test "a station that was dead for any of an interval doesn't look like still ground"
    with scenarios {
  with_tool(() => {
    record(packet(0, "0 0 0 0") + packet(5, "0") + packet(10, "0 0 0 0 0 0"))
    expect_output(
      "extract quakes A@1 {window(0, 19)} --every 3",
      """
        time,min,max,swing
        {at(0)},0,0,0
        {at(3)},NaN,NaN,NaN
        {at(6)},NaN,NaN,NaN
        {at(9)},NaN,NaN,NaN
        {at(12)},0,0,0
        {at(15)},NaN,NaN,NaN
        {at(18)},NaN,NaN,NaN

        """,
    )

    // The day before has no file.
    expect_output(
      "extract quakes A@1 --from 1969-12-31T23:59:59Z --to {at(3)} --every 3",
      "{overview_header}1969-12-31T23:59:59.000Z,NaN,NaN,NaN\n{at(2)},0,0,0\n",
    )
    expect run_command("extract quakes B@1 {window(0, 3)} --every 3") == CommandResult {
      stdout: "{overview_header}{at(0)},NaN,NaN,NaN\n",
      stderr: "seismic: \"B@1\" has never reported\n",
    }
  })
}

test "an overview that fails prints no row for the interval that it was reading" with scenarios {
  obstacle = each(Obstacle.all)
  with_tool(() => {
    record(seal("A@1 {model_time(0)} 0 1 2 3 4"))
    obstacle.put_over(samples_file)
    result = run_command("extract quakes A@1 --from {model_time(0)} --to {at(1)} --every 2")
    expect result.exit_code == 1 and result.stderr.contains(samples_file)
    expect result.stdout == "{overview_header}{model_time(0)},1,2,1\n"
  })
}
