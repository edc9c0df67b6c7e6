// Compares a round with the earliest possible finish.
import ./level { Level }
import ./plan { Plan }
import ./rules { Stop }
import ./solver { can_finish_by, fastest_finish }

pub type Verdict = unfinished | on_target | late(turns: Int)

pub fn judge(level: Level, plan: Plan) -> Verdict {
  proved require identical(plan.town, level.town)
  claim (result is :unfinished) == not plan.is_finished()

  // A round is called perfect just when no plan finishes sooner.
  claim match result {
    :unfinished => true
    :on_target => every other: Plan {
      if identical(other.town, plan.town) and other.is_finished() {
        other.end().turn >= plan.end().turn
      }
    }
    :late(turns) => turns > 0 and level.best.end().turn + turns == plan.end().turn
  }

  if not plan.is_finished() { return :unfinished }
  delay = plan.end().turn - level.target()
  if delay == 0 { :on_target } else { :late(delay) }
}

pub spec fn is_as_good(verdict: Verdict, other: Verdict) -> Bool {
  match other {
    :unfinished => true
    :late(limit) => verdict is :on_target or (verdict is :late(turns) and turns <= limit)
    :on_target => verdict is :on_target
  }
}

pub table better(first: Verdict, second: Verdict) -> Verdict {
  :unfinished | _           => second
  _           | :unfinished => first
  :late(a)    | :late(b)    => :late(min(a, b))
  _           | _           => :on_target
}

// After this many of the plan's tiles, there's still a way to meet the target.
pub spec fn is_in_reach(level: Level, plan: Plan, kept: Size) -> Bool {
  can_finish_by(plan.town.value, plan.tiles.first_items(kept), level.target())
}

// The target was in reach at this stop, and wasn't once its tile had been played.
pub spec fn slips_away_at(level: Level, plan: Plan, at: Size) -> Bool {
  at < plan.tiles.size and is_in_reach(level, plan, at) and not is_in_reach(level, plan, at + 1)
}

// Returns the stop whose tile put the target out of reach, or none if it can still be met.
pub fn wrong_turning(level: Level, plan: Plan) -> Stop? {
  proved require identical(plan.town, level.town)
  claim (result is none) == is_in_reach(level, plan, plan.tiles.size)
  claim if result is some(stop) {
    any at in 0..plan.tiles.size { stop == plan.stops[at] and slips_away_at(level, plan, at) }
  }

  // It never contradicts the verdict, by faulting a perfect round or passing a late one.
  claim if plan.is_finished() { (result is none) == (judge(level, plan) is :on_target) } by {
    if plan.end().turn > level.target() { solver.too_late_to_finish(plan, level.target()) }
  }

  for at in 0..plan.tiles.size {
    invariant is_in_reach(level, plan, at)

    if fastest_finish(plan.first_tiles(at + 1), level.target()) is none { return plan.stops[at] }
  }

  none
}
