const plain = Reading { value: 5, revision: 0, shift: 0, packet: 7 }

test "a correction wins, even with worse timing" {
  correction = Reading { value: -1, revision: 1, shift: 4000, packet: 0 }
  expect contest(plain, correction) == Outcome { winner: correction, loser: plain }
  expect contest(correction, plain) == Outcome { winner: correction, loser: plain }
}

test "within a revision, the better timing wins" {
  off_grid = Reading { ..plain, value: 9, shift: each(-1, 1), packet: 8 }
  expect contest(off_grid, plain) == Outcome { winner: plain, loser: off_grid }
}

test "between equals, the packet decides and not the value" {
  rival = Reading { ..plain, value: each(-100, 100), packet: 8 }
  expect contest(plain, rival).winner == rival
}

test "if even the fingerprints are equal, the higher value wins" {
  higher = Reading { ..plain, value: 6 }
  expect contest(plain, higher).winner == higher and contest(higher, plain).winner == higher
}

test "a repeat, or another packet with the same value, isn't a conflict" {
  expect contest(plain, plain) == Outcome { winner: plain, loser: none }
  expect contest(plain, Reading { ..plain, revision: 3 }).loser is none
}

test "a reading that only agrees is kept, and an exact repeat isn't" {
  better = Reading { ..plain, revision: 3 }
  expect contest(plain, better) == Outcome { winner: better, agreed: plain }
  expect contest(better, plain) == Outcome { winner: better, agreed: plain }
  expect contest(plain, plain).agreed is none
}
