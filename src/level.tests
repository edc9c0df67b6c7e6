import ./chart { chart_columns, chart_rows }
import ./samples { wander }
import ./puzzles { puzzles }

// A separate search, written in another language, found the same targets.
expect puzzles.map(puzzle => Int(Level(puzzle).target())) == [5, 8, 10, 10, 12, 13, 15, 14, 21]

test "every chart fills the map, and names its landings" {
  chart = Level(puzzles[each(0..puzzles.size)]).chart
  expect chart.rows.size == chart_rows and chart.rows.all(row => row.size == chart_columns)
  for landing, _ in chart.landings { expect chart.name(landing).size >= 3 }
}

test "a canal joins each boat's calls" {
  level = Level(puzzles[each(0..puzzles.size)])
  for boat in level.best.town.boats {
    for turn, place in boat.circuit {
      from = place else continue
      route = level.chart.waterway(from, boat.next_call(turn).landing)
      expect route.all(square => level.chart.ground(square).is_afloat)
    }
  }
}

// Boats come round again and towpaths run both ways, so any move can be undone, given time.
test "the carrier is never stranded" (level: u8, picks: [u8; 12]) {
  plan = wander(Level(puzzles[Int(level) % puzzles.size]).blank_plan(), picks)
  expect fastest_finish(plan, plan.end().turn + 60) is not none
}
