// What each tile does, and when mail changes hands.
import ./town { Call, Landing, Mail, Town, Turn, is_moored, is_under_way }

// Every tile ends on a landing. To stay aboard past a boat's next call, board it again.
pub type Tile = wait | walk(Landing) | board(Size)

// The carrier's position between two tiles, once the mail there has been handed over. `delivered`
// has an entry for each item of the town's mail.
pub data Stop { landing: Landing, turn: Turn, delivered: List<Bool> }

pub fn Stop.is_finished(self) -> Bool {
  claim result == every is_delivered in @delivered { is_delivered }

  @delivered.all(is_delivered => is_delivered)
}

pub spec fn is_allowed(town: Town, from: Stop, tile: Tile) -> Bool {
  match tile {
    :wait => true
    :walk(to) => town.towpaths.has((from.landing, to))
    :board(at) => town.boats.get(at) is some(boat) and is_moored(boat, from.landing, from.turn)
  }
}

// The tile takes the carrier to this landing, on this turn.
pub spec fn leads_to(town: Town, from: Stop, tile: Tile, landing: Landing, turn: Int) -> Bool {
  match tile {
    :wait => landing == from.landing and turn == from.turn + 1
    :walk(to) => landing == to
      and town.towpaths.get((from.landing, to)) is some(turns)
      and turn == from.turn + turns
    :board(at) => town.boats.get(at) is some(boat)
      and turn > from.turn
      and is_moored(boat, landing, turn)
      and every between in from.turn + 1..turn { is_under_way(boat, between) }
  }
}

// At `stop`, an item is delivered if it already was, or if the carrier holds it and its boat is
// there. Nothing else is.
pub spec fn is_handover(town: Town, before: [Bool], stop: Stop) -> Bool {
  before.size == town.mail.size
    and stop.delivered.size == town.mail.size
    and every at, item in town.mail {
      stop.delivered[at]
        == (before[at]
          or (is_held(item, stop.delivered)
            and is_moored(town.boats[item.to], stop.landing, stop.turn)))
    }
}

// Parcels are in the bag from the start, and a reply is once its original has been delivered.
pub spec fn is_held(item: Mail, delivered: [Bool]) -> Bool {
  if item.answers is some(original) { delivered.get(original) == true } else { true }
}

pub fn is_collected(item: Mail, delivered: [Bool]) -> Bool {
  claim result == is_held(item, delivered)

  original = item.answers else return true
  delivered[original]
}

// Returns none if the tile can't be played from there.
pub fn arrival(town: Town, from: Stop, tile: Tile) -> Call? {
  claim (result is not none) == is_allowed(town, from, tile)
  claim if result is some(call) {
    call.turn > from.turn and leads_to(town, from, tile, call.landing, call.turn)
  }

  match tile {
    :wait => Call { landing: from.landing, turn: from.turn + 1 }
    :walk(to) => Call { landing: to, turn: from.turn + (try town.towpaths.get((from.landing, to))) }
    :board(at) => {
      boat = try town.boats.get(at)
      if boat.landing_at(from.turn) == from.landing { boat.next_call(from.turn) } else { none }
    }
  }
}

// A reply comes after its original in the mail, so one pass also delivers those collected here.
fn hand_over(town: Town, before: [Bool], call: Call) -> Stop {
  require before.size == town.mail.size
  claim result.landing == call.landing and result.turn == call.turn
  claim is_handover(town, before, result)

  var delivered = List<Bool>()
  for at, item in town.mail {
    is_boat_here = town.boats[item.to].landing_at(call.turn) == call.landing
    delivered.push(before[at] or (is_collected(item, delivered) and is_boat_here))
  }

  Stop { landing: call.landing, turn: call.turn, delivered }
}

pub fn first_stop(town: Town) -> Stop {
  claim result.landing == town.post_office and result.turn == 0
  claim is_handover(town, town.mail.map(_ => false), result)

  hand_over(town, town.mail.map(_ => false), Call { landing: town.post_office, turn: 0 })
}

// Playing the tile at `from` is allowed, and ends at `to`.
pub spec fn is_step(town: Town, from: Stop, tile: Tile, to: Stop) -> Bool {
  is_allowed(town, from, tile)
    and to.turn > from.turn
    and leads_to(town, from, tile, to.landing, to.turn)
    and is_handover(town, from.delivered, to)
}

// Returns none if the tile can't be played from there.
pub fn step(town: Town, from: Stop, tile: Tile) -> Stop? {
  claim (result is not none) == is_allowed(town, from, tile)
  claim if result is some(to) { is_step(town, from, tile, to) }

  hand_over(town, from.delivered, try arrival(town, from, tile))
}

// Returns every tile that can be played from there.
pub fn choices(town: Town, from: Stop) -> List<Tile> {
  claim every tile: Tile { result.has(tile) == is_allowed(town, from, tile) }

  var tiles: List<Tile> = [:wait]
  for (start, end), _ in town.towpaths {
    invariant every to: Landing {
      if town.towpaths.has((from.landing, to)) {
        _rest.has((from.landing, to)) or tiles.has(:walk(to))
      }
    }

    if start == from.landing { tiles.push(:walk(end)) }
  }

  for at, boat in town.boats {
    invariant every tile in tiles { is_allowed(town, from, tile) }

    // No boat so far has been left out.
    invariant every done in 0..at {
      if is_moored(town.boats[done], from.landing, from.turn) { tiles.has(:board(done)) }
    }

    if boat.landing_at(from.turn) == from.landing { tiles.push(:board(at)) }
  }

  tiles
}

// A tile that's played from a stop can lead to only one other.
pub proof fn step_has_one_end(town: Town, from: Stop, tile: Tile, a: Stop, b: Stop) {
  require is_step(town, from, tile, a) and is_step(town, from, tile, b)
  claim a == b

  prove every item in 0..town.mail.size { a.delivered[item] == b.delivered[item] }
}

// Where and when a tile ends doesn't depend on what's in the bag.
pub proof fn mail_changes_no_arrival(
  town: Town,
  tile: Tile,
  from: Stop,
  to: Stop,
  other_from: Stop,
  other_to: Stop,
) {
  require is_step(town, from, tile, to) and is_step(town, other_from, tile, other_to)
  require other_from.landing == from.landing and other_from.turn == from.turn
  claim other_to.turn == to.turn and other_to.landing == to.landing
}

// `later` is the same stop, this many turns on.
pub spec fn is_repeat(stop: Stop, later: Stop, turns: Int) -> Bool {
  later.landing == stop.landing
    and later.turn == stop.turn + turns
    and later.delivered == stop.delivered
}

// Once every boat has made a whole number of laps, each tile does just what it did before.
pub proof fn repeats_each_period(
  town: Town,
  period: Turn,
  from: Stop,
  tile: Tile,
  to: Stop,
  later_from: Stop,
  later_to: Stop,
) {
  require every boat in town.boats { period % boat.circuit.size == 0 }
  require is_repeat(from, later_from, period) and is_repeat(to, later_to, period)
  claim is_allowed(town, from, tile) == is_allowed(town, later_from, tile)
  claim if is_step(town, from, tile, to) { is_step(town, later_from, tile, later_to) }

  prove every boat in town.boats {
    is_moored(boat, from.landing, from.turn) == is_moored(boat, from.landing, later_from.turn)
      and is_moored(boat, to.landing, to.turn) == is_moored(boat, to.landing, later_to.turn)
  }

  if tile is :board(at) and town.boats.get(at) is some(boat) {
    prove every between in later_from.turn..later_to.turn {
      is_under_way(boat, between) == is_under_way(boat, between - period)
    }
  }
}
