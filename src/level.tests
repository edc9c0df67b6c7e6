import ./chart { chart_columns, chart_rows }
import ./puzzles { puzzles }
import /test/stroll_model { fastest_round_fault }

// A separate search, written in another language, found the same targets.
expect puzzles.map(puzzle => Int(Level(puzzle).target())) == [5, 8, 10, 10, 12, 13, 15, 14, 21]

test "no fastest round has a needless stroll, or has lost another tile" {
  expect fastest_round_fault(Level(puzzles[each(0..puzzles.size)])) is none
}

test "every chart fills the map, and names its landings" {
  chart = Level(puzzles[each(0..puzzles.size)]).chart
  expect chart.rows.size == chart_rows and chart.rows.all(row => row.size == chart_columns)
  for landing, _ in chart.landings { expect chart.name(landing).size >= 3 }
}

test "each reply answers the mail just above it, as the help says" {
  for at, item in puzzles[each(0..puzzles.size)].mail {
    if item.answers is some(original) { expect original == at - 1 }
  }
}

// The proofs take a town's towpaths as given, so these were counted by hand on the drawings.
table drawn_towpaths(puzzle: Int) -> Str {
  0..=2 => "AB2 CD3"
  3..=4 => "AB2 BE2 CF2 DG2"
  5..=6 => "AB2 AG2 CD2 EF1"
  else  => "AB2 CD1 EF2 EG2 HI2"
}

test "every town has just the towpaths that are drawn, in both directions" {
  puzzle = each(0..puzzles.size)
  drawn = drawn_towpaths(puzzle).words().list()
  both_ways = drawn.flat_map(path => ["{path}", "{path[1..2]}{path[..1]}{path[2..]}"])
  found = Level(puzzles[puzzle]).town.towpaths.map((ends, turns) => "{ends.0}{ends.1}{turns}")
  expect found.sorted() == both_ways.sorted()
}

test "a canal joins each boat's calls" {
  level = Level(puzzles[each(0..puzzles.size)])
  for boat in level.town.boats {
    for turn, place in boat.circuit {
      from = place else continue
      route = level.chart.waterway(from, boat.next_call(turn).landing)
      expect route.all(square => level.chart.ground(square).is_afloat)
    }
  }
}
