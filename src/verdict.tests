import ./puzzles { puzzles }
import ./rules { Tile, choices, step }
import ./samples { plan_of }

// Returns the verdict on a round of the first puzzle, and the turn on which it went wrong.
fn review(tiles: [Tile]) -> (Verdict, Int?) {
  level = Level(puzzles[0])
  plan = plan_of(level.town.value, tiles)
  (judge(level, plan), wrong_turning(level, plan).map(stop => Int(stop.turn)))
}

expect review([:walk('B'), :board(0), :wait]) == (:on_target, none)
expect review([:walk('B'), :board(0), :walk('D')]) == (:late(2), 4)
expect review([:walk('B')]) == (:unfinished, none)
expect review([:wait, :walk('B')]) == (:unfinished, 0)
expect review([]) == (:unfinished, none)

// Tries every tile from there on, without the solver.
fn has_way_to_target(level: Level, stop: Stop) -> Bool {
  if stop.turn > level.target() { return false }
  town = level.town.value
  stop.is_finished() or choices(town, stop).any(tile => {
    step(town, stop, tile) is some(next) and has_way_to_target(level, next)
  })
}

// Tries this plan and each longer one, until they're past the target. `blamed` is the stop at
// which it has already gone wrong.
fn expect_blame(level: Level, plan: Plan, blamed: Stop?) {
  expect wrong_turning(level, plan) == blamed
  if plan.is_finished() or plan.end().turn > level.target() { return }
  for tile in choices(plan.town.value, plan.end()) {
    longer = (copy plan).followed_by(tile) else panic("a choice was refused")
    goes_wrong = blamed is none and not has_way_to_target(level, longer.end())
    expect_blame(level, longer, if goes_wrong { plan.end() } else { blamed })
  }
}

test "in the first puzzle, every plan is faulted at the first tile that loses the target" {
  level = Level(puzzles[0])
  expect_blame(level, level.blank_plan(), none)
}
