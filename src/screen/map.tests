import /src/catalog { Position }
import /src/level { Level }
import /src/puzzles { puzzles }
import /src/samples { wander }
import /src/scene { ticks_per_turn }

test "the @ follows a boat's number only aboard it, and a landing's letter only there" (
  puzzle: Position,
  picks: [u8; 12],
) {
  level = Level(puzzles[puzzle])
  plan = wander(level.blank_plan(), picks)

  // Half turns are enough to catch the carrier partway through the shortest tile.
  for tick in 0..=plan.end().turn * ticks_per_turn by ticks_per_turn / 2 {
    scene = Scene(level.chart, plan, tick)
    drawn = draw(level.chart, scene).text().char_list()
    beside = drawn[(drawn.find('@') else panic("the carrier isn't drawn")) - 1]
    match scene.carrier {
      :standing(landing) => expect beside == landing
      :aboard(boat) => expect "{beside}" == "{boat + 1}"
      :walking(_) => expect beside is '·' | '═'
    }
  }
}

test "each boat is drawn once, with the landing that its loop gives, or else under way" (
  puzzle: Position,
  turn: u16,
) {
  level = Level(puzzles[puzzle])
  drawn =
    draw(level.chart, Scene(level.chart, level.blank_plan(), Int(turn) * ticks_per_turn)).text()
  for at, boat in level.town.boats {
    expect "ABCDEFGHI▲▼►◄".char_list().sum(mark => drawn.count("{at + 1}{mark}")) == 1
    expect "ABCDEFGHI".char_list().first_where(mark => drawn.contains("{at + 1}{mark}"))
      == boat.circuit[Int(turn) % boat.circuit.size]
  }
}

test "every towpath has one milestone, with the turns that it takes" {
  level = Level(puzzles[each(0..puzzles.size)])
  drawn = draw(level.chart, Scene(level.chart, level.blank_plan(), 0)).text()
  rows = drawn.lines().map(line => line.char_list())
  for ends, turns in level.town.towpaths {
    marks = level.chart.towpaths[ends].map(square => rows[square.y][square.x * square_width])
    expect marks.filter(mark => mark.is_digit()) == "{turns}".char_list()
  }
}
