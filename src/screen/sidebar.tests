import /src/catalog { Position }
import /src/level { Level }
import /src/puzzles { puzzles }
import /src/samples { island_town, wander }

fn plain(rows: [Row]) -> List<Text> { rows.map(row => row.map(part => part.text).join("")) }

fn bag(take delivered: List<Bool>) -> List<Text> {
  plain(mailbag(island_town(), Stop { landing: 'C', turn: 9, delivered })[1..])
}

test "a reply shows in the bag only once it's collected" {
  expect bag([false, false]) == ["■ Cake          2 Otter   ", "· ↳ Thanks      1 Heron   "]
  expect bag([true, false]) == ["✓ Cake          2 Otter   ", "■ ↳ Thanks      1 Heron   "]
}

test "the rack says where each tile goes, and how long it takes" {
  level = Level(puzzles[0])
  expect plain(tile_rack(level.chart, level.town.value, level.best.stops[1])) == [
    "From the Bakery, turn 2",
    " w  wait                +1",
    " a  walk to Abbey       +2",
    " 1  board for Chapel    +2",
  ]
}

test "each tile of a plan was offered with its key, and the place and time that it led to" (
  puzzle: Position,
  picks: [u8; 30],
) {
  level = Level(puzzles[puzzle])
  plan = wander(level.blank_plan(), picks)
  for at, tile in plan.tiles {
    (from, to) = (plan.stops[at], plan.stops[at + 1])
    promise = match tile {
      :wait => "w wait"
      :walk(_) => "{to.landing.lower_ascii()} walk to {level.chart.name(to.landing)}"
      :board(boat) if to.landing == from.landing => "{boat + 1} board (stays here)"
      :board(boat) => "{boat + 1} board for {level.chart.name(to.landing)}"
    }

    rack = plain(tile_rack(level.chart, plan.town.value, from))
    expect rack.map(row => row.words().list().join(" ")).has("{promise} +{to.turn - from.turn}")
  }
}

test "after the last delivery, the rack gives the finishing turn and no tiles" {
  level = Level(puzzles[0])
  expect plain(tile_rack(level.chart, level.town.value, level.best.end()))
    == ["All delivered on turn 5"]
}
