import /src/puzzles { puzzles }
import /src/rules { Stop }
import /src/samples { period_of }

test "the sidebar has room for every tile, wherever the boats are" {
  level = Level(puzzles[each(0..puzzles.size)])
  town = level.best.town.value
  for turn in 0..period_of(town) {
    for landing, _ in level.chart.landings {
      stop = Stop { ..level.best.stops[0], landing, turn }
      expect side_rows(level, stop, offers_tiles: true).size < timetable_row
    }
  }
}
