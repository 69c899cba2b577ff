test nearest_tick {
  10, 0, 100           => (1000, 0)
  10, 4_999_999, 100   => (1000, 4_999_999)
  10, 5_000_000, 100   => (1001, -5_000_000)
  10, 999_999_999, 100 => (1100, -1)
  -1, 990_000_000, 100 => (-1, 0)
  0, 333_333_333, 3    => (1, 0)
  0, 500_000_000, 1    => (1, -500_000_000)
}

test first_tick_from {
  10, 0, 100        => 1000
  10, 1, 100        => 1001
  0, 333_333_333, 3 => 1
  0, 333_333_334, 3 => 2
}

test time_text {
  0, 1                 => "1970-01-01T00:00:00.000Z"
  -1, 100              => "1969-12-31T23:59:59.990Z"
  179_914_320_025, 100 => "2027-01-05T10:00:00.250Z"
  1, 80                => "1970-01-01T00:00:00.012500Z"
  2, 3                 => "1970-01-01T00:00:00.666666666Z"
  253_402_300_800, 1   => "10000-01-01T00:00:00.000Z"
}

test "a day ends at midnight UTC" {
  tuesday = time.Date { year: 2027, month: 1, day: 5 }
  span = span_of_day(tuesday, 100)
  expect span.size() == 8_640_000
  expect date_of(span.start, 100) == tuesday and date_of(span.end - 1, 100) == tuesday
  expect date_of(span.end, 100) == time.Date { year: 2027, month: 1, day: 6 }
  expect date_of(253_402_300_800, 1) is none
}

test "a printed time names its own tick" (second: Seconds, part: u16, rate: Rate) {
  tick = second * rate + Int(part) % rate
  (seconds, nanos) = time.Timestamp.parse(time_text(tick, rate)).to_parts()
  expect nearest_tick(seconds, nanos, rate) == (tick, 0)
  expect first_tick_from(seconds, nanos, rate) == tick
}
