import ./catalog { Position }
import ./level { Level }
import ./puzzles { puzzles }
import ./samples { island_town, plan_of, wander }
import ./town { Boat, Mail }

test "the fastest round waits for a lift" {
  expect fastest_finish(Plan(island_town()), each(3, 50))?.tiles == [Tile.wait, :board(0)]
  expect fastest_finish(Plan(island_town()), 2) is none
}

test "after a missed boat, it finds the best of what's left" {
  expect fastest_finish(plan_of(island_town(), [:wait, :wait]), 50)?.end().turn == 13
}

test "a town with no mail is finished on turn 0" {
  expect fastest_finish(Plan(Town { ..island_town(), mail: [] }), 0)?.end().turn == 0
}

test "there's no finish from a landing that nothing leaves" {
  expect fastest_finish(Plan(Town { ..island_town(), post_office: 'Z' }), 50) is none
}

test "it finishes a wandering plan of any of the nine within 60 more turns" (
  puzzle: Position,
  picks: [u8; 12],
) {
  plan = wander(Level(puzzles[puzzle]).blank_plan(), picks)
  expect fastest_finish(plan, plan.end().turn + 60) is not none
}
