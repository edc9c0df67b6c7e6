const heron = Boat("Heron", "~AA~~B")

test "a boat goes round its loop again and again" {
  lap = each(0, 1, 1_000_000) * 6
  expect heron.landing_at(lap) is none
  expect heron.landing_at(lap + 1) == 'A'
  expect heron.landing_at(lap + 5) == 'B'
}

test "the next call may be at the same landing, or on the next lap" {
  expect heron.next_call(1) == Call { landing: 'A', turn: 2 }
  expect heron.next_call(2) == Call { landing: 'B', turn: 5 }
  expect heron.next_call(5) == Call { landing: 'A', turn: 7 }
}
