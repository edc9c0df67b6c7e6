// Finds the earliest possible finish, by trying every tile from every stop in order of turn.
import ./plan { Plan }
import ./rules { Stop, Tile, choices, is_handover, is_step }
import ./town { Town, Turn }

part proofs/solver

// One way to get to each stop. What can happen next depends only on the stop, so one is enough.
type Reached = Map<Stop, Plan>

// `other` is a finished round of the same town that passes through the end of `start`.
pub spec fn finishes_from(start: Plan, other: Plan) -> Bool {
  identical(other.town, start.town) and other.stops.has(start.end()) and other.is_finished()
}

// Some round of the town begins with these tiles, and delivers everything by `last_turn`.
pub spec fn can_finish_by(town: Town, tiles: [Tile], last_turn: Int) -> Bool {
  any round: Plan {
    identical(round.town.value, town)
      and tiles.is_prefix_of(round.tiles)
      and round.is_finished()
      and round.end().turn <= last_turn
  }
}

// Returns `start` with the tiles added that finish it soonest, or none if it can't be finished by
// `last_turn`.
pub fn fastest_finish(start: Plan, last_turn: Turn) -> Plan? {
  claim if result is some(best) {
    identical(best.town, start.town)
      and start.tiles.is_prefix_of(best.tiles)
      and best.is_finished()
      and best.end().turn <= last_turn
  }

  // No plan does better.
  claim every other: Plan {
    if finishes_from(start, other) {
      if result is some(best) {
        other.end().turn >= best.end().turn
      } else {
        other.end().turn > last_turn
      }
    }
  }

  claim (result is not none) == can_finish_by(start.town.value, start.tiles, last_turn)

  proof longer_plans_pass_through(start)
  var reached = Reached()
  reached[start.end()] = start
  for turn in 0..last_turn + 1 {
    invariant continues(start, reached) and reached.has(start.end())
    invariant is_explored_before(start.town.value, reached, turn)

    due = reached.keys().filter(stop => stop.turn == turn)
    if due.first_where(stop => stop.is_finished()) is some(finish) {
      proof none_finish_before(start, reached, turn)
      return reached[finish]
    }

    explore_all(start, edit reached, due)
  }

  proof none_finish_before(start, reached, last_turn + 1)
  none
}

fn explore_all(start: Plan, edit reached: Reached, due: [Stop]) {
  proved require continues(start, reached) and every stop in due { reached.has(stop) }
  claim continues(start, reached)
  claim every stop, _ in old reached { reached.has(stop) }
  claim every stop, _ in reached {
    (old reached).has(stop) or any from in due { stop.turn > from.turn }
  }

  claim every stop in due { is_explored(start.town.value, reached, stop) }

  for from in due { explore(start, edit reached, from) }
}

// Adds every stop that's one tile on from this one.
fn explore(start: Plan, edit reached: Reached, from: Stop) {
  proved require continues(start, reached) and reached.has(from)
  claim continues(start, reached)
  claim every stop, _ in old reached { reached.has(stop) }
  claim every stop, _ in reached { (old reached).has(stop) or stop.turn > from.turn }
  claim is_explored(start.town.value, reached, from)

  plan = reached[from]
  tiles = choices(start.town.value, from)
  for at, tile in tiles {
    invariant continues(start, reached)
    invariant every done in 0..at {
      every to: Stop {
        if is_step(start.town.value, from, tiles[done], to) { reached.has(to) }
      }
    }

    longer = (copy plan).followed_by(tile) else panic("a choice can always be played")
    prove every to: Stop {
      if is_step(start.town.value, from, tile, to) { to == longer.end() }
    } by {
      rules.step_has_one_end(start.town.value, from, tile, to, longer.end())
    }

    if not reached.has(longer.end()) { reached[longer.end()] = longer }
  }
}
