import /src/generator { generate }
import /src/grades { Grade, Number }
import /src/puzzles { puzzles }
import /src/rules { Stop }
import /src/samples { period_of }

fn expect_room_for_tiles(level: Level) {
  town = level.town.value
  for turn in 0..period_of(town) {
    for landing, _ in level.chart.landings {
      stop = Stop { ..level.best.stops[0], landing, turn }
      expect side_rows(level, stop, offers_tiles: true).size < timetable_row
    }
  }
}

test "the sidebar has room for every tile, wherever the boats are" {
  expect_room_for_tiles(Level(puzzles[each(0..puzzles.size)]))
}

test "it has room in a graded puzzle too" (grade: Grade, number: Number) {
  expect_room_for_tiles(Level(generate(grade, number)))
}
