import /src/level { Level }
import /src/puzzles { puzzles }
import /src/samples { island_town }

fn plain(rows: [Row]) -> List<Text> { rows.map(row => row.map(part => part.text).join("")) }

fn bag(take delivered: List<Bool>) -> List<Text> {
  plain(mailbag(island_town(), Stop { landing: 'C', turn: 9, delivered })[1..])
}

test "a reply shows in the bag only once it's collected" {
  expect bag([false, false]) == ["■ Cake          2 Otter   ", "· ↳ Thanks      1 Heron   "]
  expect bag([true, false]) == ["✓ Cake          2 Otter   ", "■ ↳ Thanks      1 Heron   "]
}

test "the rack says where each tile goes, and how long it takes" {
  level = Level(puzzles[0])
  expect plain(tile_rack(level.chart, level.best.town.value, level.best.stops[1])) == [
    "From the Bakery, turn 2",
    " w  wait                +1",
    " a  walk to Abbey       +2",
    " 1  board for Chapel    +2",
  ]
}
