import ./puzzles { puzzles }
import ./rules { Tile }
import ./samples { plan_of }

// Returns the verdict on a round of the first puzzle, and the turn on which it went wrong.
fn review(tiles: [Tile]) -> (Verdict, Int?) {
  level = Level(puzzles[0])
  plan = plan_of(level.best.town.value, tiles)
  (judge(level, plan), wrong_turning(level, plan).map(stop => Int(stop.turn)))
}

expect review([:walk('B'), :board(0), :wait]) == (:on_target, none)
expect review([:walk('B'), :board(0), :walk('D')]) == (:late(2), 4)
expect review([:walk('B')]) == (:unfinished, none)
expect review([:wait, :walk('B')]) == (:unfinished, 0)
expect review([]) == (:unfinished, none)
