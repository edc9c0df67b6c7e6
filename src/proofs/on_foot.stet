// Why the search misses no round on foot.
part of on_foot

// The stop that this tile leads to has been reached, unless it's by boat or too late.
spec fn is_tried(town: Town, last_turn: Int, reached: [Stop], from: Stop, tile: Tile) -> Bool {
  tile is :board(_) or every to: Stop {
    if is_step(town, from, tile, to) and to.turn <= last_turn { reached.has(to) }
  }
}

spec fn is_explored(town: Town, last_turn: Int, reached: [Stop], from: Stop) -> Bool {
  every tile: Tile { is_tried(town, last_turn, reached, from, tile) }
}

proof fn stays_among_reached(round: Plan, at: Size, last_turn: Int, reached: [Stop]) {
  require at < round.stops.size and round.stops[at].turn <= last_turn
  require every tile in round.tiles { tile is not :board(_) }
  require reached.has(round.stops[0])
  require every stop in reached { is_explored(round.town.value, last_turn, reached, stop) }
  claim reached.has(round.stops[at])

  if at > 0 { stays_among_reached(round, at - 1, last_turn, reached) }
}

proof fn none_finish_on_foot(town: Town, last_turn: Int, reached: [Stop]) {
  require reached.size > 0 and reached[0].landing == town.post_office and reached[0].turn == 0
  require is_handover(town, town.mail.map(_ => false), reached[0])
  require every stop in reached {
    not stop.is_finished() and is_explored(town, last_turn, reached, stop)
  }

  claim needs_a_ride(town, last_turn)

  prove every round: Plan {
    if identical(round.town.value, town)
        and round.end().turn <= last_turn
        and every tile in round.tiles { tile is not :board(_) } {
      not round.is_finished()
    }
  } by {
    prove every item in 0..town.mail.size {
      round.stops[0].delivered[item] == reached[0].delivered[item]
    }

    prove round.stops[0] == reached[0]
    stays_among_reached(round, round.tiles.size, last_turn, reached)
  }
}
