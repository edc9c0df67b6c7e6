// Compares a round with the earliest possible finish.
import ./level { Level }
import ./plan { Plan }
import ./rules { Stop }
import ./solver { fastest_finish }

pub type Verdict = unfinished | on_target | late(turns: Int)

pub fn judge(level: Level, plan: Plan) -> Verdict {
  proved require identical(plan.town, level.best.town)
  claim (result is :unfinished) == not plan.is_finished()

  // A round is called perfect just when no plan finishes sooner.
  claim match result {
    :unfinished => true
    :on_target => every other: Plan {
      if identical(other.town, plan.town) and other.is_finished() {
        other.end().turn >= plan.end().turn
      }
    }
    :late(turns) => turns > 0 and level.best.end().turn + turns == plan.end().turn
  }

  if not plan.is_finished() { return :unfinished }
  delay = plan.end().turn - level.target()
  if delay == 0 { :on_target } else { :late(delay) }
}

pub spec fn is_as_good(verdict: Verdict, other: Verdict) -> Bool {
  match other {
    :unfinished => true
    :late(limit) => verdict is :on_target or (verdict is :late(turns) and turns <= limit)
    :on_target => verdict is :on_target
  }
}

pub table better(first: Verdict, second: Verdict) -> Verdict {
  :unfinished | _           => second
  _           | :unfinished => first
  :late(a)    | :late(b)    => :late(min(a, b))
  _           | _           => :on_target
}

// Returns the stop whose tile put the target out of reach, or none if it can still be met.
pub fn wrong_turning(level: Level, plan: Plan) -> Stop? {
  for at in 0..plan.tiles.size {
    if fastest_finish(plan.first_tiles(at + 1), level.target()) is none { return plan.stops[at] }
  }

  none
}
