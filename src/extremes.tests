import ./readings { Reading }
import ./slots { slot_size }

fn run_of(values: [i32]) -> Run {
  var run = Run.empty(Span { start: 0, end: values.size })
  for tick, value in values {
    _ = run.offer(tick, Reading { value, revision: 0, shift: 0, packet: 0 })
  }

  run
}

test "the extremes are those of the span, and not of its neighbors" (values: [i32; 6]) {
  var damaged = 0
  found = find(run_of(values), Span { start: 1, end: 5 }, edit damaged)
  expect found?.min == values[1..5].min() and found?.max == values[1..5].max()
  expect damaged == 0
}

test "one missing sample leaves the extremes unknown, wherever it is" {
  var run = run_of([0, 0, 0]), damaged = 0
  run.clear(each(0..3))
  expect find(run, Span { start: 0, end: 3 }, edit damaged) is none
  expect damaged == 0
}

test "damage is still counted once the extremes are unknown" {
  var run = run_of([1, 2, 3, 4]), damaged = 0
  for tick in [0, 2] { run.bytes[tick * slot_size] ^= 4 }
  expect find(run, Span { start: 0, end: 4 }, edit damaged) is none
  expect damaged == 2
}

test "the widest swing is exact" {
  expect Extremes { min: -2_147_483_648, max: 2_147_483_647 }.swing() == 4_294_967_295
}
