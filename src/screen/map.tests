import /src/level { Level }
import /src/puzzles { puzzles }
import /src/samples { wander }
import /src/scene { ticks_per_turn }

test "the @ follows a boat's number only aboard it, and a landing's letter only there" (
  puzzle: u8,
  picks: [u8; 12],
) {
  level = Level(puzzles[Int(puzzle) % puzzles.size])
  plan = wander(level.blank_plan(), picks)

  // Half turns are enough to catch the carrier partway through the shortest tile.
  for tick in 0..=plan.end().turn * ticks_per_turn by ticks_per_turn / 2 {
    scene = Scene(level.chart, plan, tick)
    drawn = draw(level.chart, scene).text().char_list()
    beside = drawn[(drawn.find('@') else panic("the carrier isn't drawn")) - 1]
    match scene.carrier {
      :standing(landing) => expect beside == landing
      :aboard(boat) => expect "{beside}" == "{boat + 1}"
      :walking(_) => expect beside is '·' | '═'
    }
  }
}
