// Finds whether a round can be done in time by walking and waiting alone.
import ./plan { Plan }
import ./rules { Stop, Tile, choices, first_stop, is_handover, is_step, step }
import ./town { Town, Turn }

part proofs/on_foot

// Every round of the town that's finished by this turn boards a boat.
pub spec fn needs_a_ride(town: Town, last_turn: Int) -> Bool {
  every round: Plan {
    if identical(round.town.value, town) and round.is_finished() and round.end().turn <= last_turn {
      any tile in round.tiles { tile is :board(_) }
    }
  }
}

pub fn can_finish_on_foot(town: Town, last_turn: Turn) -> Bool {
  claim result or needs_a_ride(town, last_turn)

  // Towpaths lead to only a few landings, so a list is quick enough.
  var reached: List<Stop> = [first_stop(town)], explored = 0
  while explored < reached.size {
    // No stop so far is a finish, and every walk or wait from one has been followed.
    invariant every at in 0..explored {
      not reached[at].is_finished() and is_explored(town, last_turn, reached, reached[at])
    }

    if reached[explored].is_finished() { return true }
    explore(town, last_turn, edit reached, reached[explored])
    explored += 1
  }

  proof none_finish_on_foot(town, last_turn, reached)
  false
}

// Adds every stop that's a walk or a wait on from this one, and isn't too late.
fn explore(town: Town, last_turn: Turn, edit reached: List<Stop>, from: Stop) {
  claim (old reached).is_prefix_of(reached)
  claim is_explored(town, last_turn, reached, from)

  tiles = choices(town, from)
  for at, tile in tiles {
    invariant every done in 0..at { is_tried(town, last_turn, reached, from, tiles[done]) }

    if tile is :board(_) { continue }
    next = step(town, from, tile) else panic("a choice can always be played")
    prove every to: Stop {
      if is_step(town, from, tile, to) { to == next }
    } by {
      rules.step_has_one_end(town, from, tile, to, next)
    }

    if next.turn <= last_turn { reached.push_unique(next) }
  }
}
