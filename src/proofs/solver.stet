// Why the search misses no plan.
part of solver

// Each plan that has been found is `start` with more tiles, and ends at its own stop.
spec fn continues(start: Plan, reached: Reached) -> Bool {
  every stop, plan in reached {
    plan.end() == stop and identical(plan.town, start.town) and start.tiles.is_prefix_of(plan.tiles)
  }
}

// Every stop that's one tile on from this one has been reached.
spec fn is_explored(town: Town, reached: Reached, from: Stop) -> Bool {
  every tile: Tile {
    every to: Stop {
      if is_step(town, from, tile, to) { reached.has(to) }
    }
  }
}

spec fn is_explored_before(town: Town, reached: Reached, turn: Int) -> Bool {
  every stop, _ in reached {
    if stop.turn < turn { not stop.is_finished() and is_explored(town, reached, stop) }
  }
}

// A plan that's at a reached stop can't leave them before `turn`, and none of those is finished.
proof fn stays_unfinished(plan: Plan, at: Int, reached: Reached, turn: Int) {
  require 0 <= at < plan.stops.size and is_explored_before(plan.town.value, reached, turn)
  require plan.stops[at].turn >= turn or reached.has(plan.stops[at])
  claim plan.end().turn >= turn or not plan.is_finished()
  decreases plan.stops.size - at

  if at < plan.tiles.size { stays_unfinished(plan, at + 1, reached, turn) }
}

proof fn none_finish_before(start: Plan, reached: Reached, turn: Int) {
  require reached.has(start.end()) and is_explored_before(start.town.value, reached, turn)
  claim every other: Plan {
    if finishes_from(start, other) { other.end().turn >= turn }
  } by {
    if other.stops.find(start.end()) is some(at) { stays_unfinished(other, at, reached, turn) }
  }
}

// So the fastest finish of a blank plan is the fastest of all.
pub proof fn every_plan_starts_blank(blank: Plan) {
  require blank.tiles.is_empty()
  claim every other: Plan {
    if identical(other.town, blank.town) { other.stops.has(blank.end()) }
  } by {
    prove every item in 0..blank.town.mail.size {
      other.stops[0].delivered[item] == blank.end().delivered[item]
    }
  }
}

proof fn same_tiles_same_stops(start: Plan, other: Plan, at: Size) {
  require identical(other.town, start.town) and start.tiles.is_prefix_of(other.tiles)
  require at < start.stops.size
  claim other.stops[at] == start.stops[at]

  if at == 0 {
    prove every item in 0..start.town.mail.size {
      other.stops[0].delivered[item] == start.stops[0].delivered[item]
    }
  } else {
    same_tiles_same_stops(start, other, at - 1)
    (from, tile) = (start.stops[at - 1], start.tiles[at - 1])
    rules.step_has_one_end(start.town.value, from, tile, start.stops[at], other.stops[at])
  }
}

// So a search from the end of `start` covers every plan that begins with its tiles.
proof fn longer_plans_pass_through(start: Plan) {
  claim every other: Plan {
    if identical(other.town, start.town) and start.tiles.is_prefix_of(other.tiles) {
      other.stops.has(start.end())
    }
  } by {
    same_tiles_same_stops(start, other, start.tiles.size)
  }
}

// More tiles can't make up for time that has gone.
pub proof fn too_late_to_finish(start: Plan, last_turn: Int) {
  require start.end().turn > last_turn
  claim not can_finish_by(start.town.value, start.tiles, last_turn)

  prove every other: Plan {
    if identical(other.town, start.town) and start.tiles.is_prefix_of(other.tiles) {
      other.end().turn >= start.end().turn
    }
  } by {
    same_tiles_same_stops(start, other, start.tiles.size)
  }
}
