// Finds whether a round can be done in time by walking and waiting alone.
import ./rules { Stop, choices, first_stop, step }
import ./town { Town, Turn }

pub fn can_finish_on_foot(town: Town, last_turn: Turn) -> Bool {
  // Towpaths lead to only a few landings, so a list is quick enough.
  var reached: List<Stop> = [first_stop(town)], explored = 0
  while explored < reached.size {
    if reached[explored].is_finished() { return true }
    explore(town, last_turn, edit reached, reached[explored])
    explored += 1
  }

  false
}

// Adds every stop that's a walk or a wait on from this one, and isn't too late.
fn explore(town: Town, last_turn: Turn, edit reached: List<Stop>, from: Stop) {
  for tile in choices(town, from) {
    if tile is :board(_) { continue }
    next = step(town, from, tile) else panic("a choice can always be played")
    if next.turn <= last_turn { reached.push_unique(next) }
  }
}
