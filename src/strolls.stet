// Has the carrier wait instead of strolling, which is leaving a landing on foot and walking back to
// it with no boat boarded in between.
import ./plan { Plan }
import ./rules

// Returns the round with waits in place of its strolls, apart from any that the mail depends on.
pub fn without_needless_strolls(round: Plan) -> Plan {
  require round.is_finished()
  claim identical(result.town, round.town) and moves_only_as(round, result)

  // Waiting costs neither a delivery nor a turn.
  claim result.is_finished() and result.end().turn <= round.end().turn

  follow(round, 0, round.first_tiles(0)) else panic("with all of its strolls, the round finishes")
}

// Each walk and ride of `plan` is one that `round` has, from the same landing on the same turn.
pub spec fn moves_only_as(round: Plan, plan: Plan) -> Bool {
  every at, tile in plan.tiles {
    tile is :wait or any own, original in round.tiles {
      original == tile
        and round.stops[own].turn == plan.stops[at].turn
        and round.stops[own].landing == plan.stops[at].landing
    }
  }
}

// Continues `so_far` with the round from this stop on. Returns none if mail would be left over,
// whichever strolls became waits.
fn follow(round: Plan, at: Size, take so_far: Plan) -> Plan? {
  proved require at < round.stops.size and identical(so_far.town, round.town)
  proved require moves_only_as(round, so_far) and so_far.end().turn <= round.stops[at].turn
  proved require so_far.is_finished()
    or (so_far.end().turn == round.stops[at].turn
      and so_far.end().landing == round.stops[at].landing)
  claim if result is some(plan) {
    identical(plan.town, round.town)
      and moves_only_as(round, plan)
      and plan.is_finished()
      and plan.end().turn <= round.end().turn
  }

  if so_far.is_finished() { return so_far }
  tile = try round.tiles.get(at)

  // A stroll can't be judged alone, since waiting out a later one may make up for its deliveries.
  for end in reverse stroll_ends(round, at) {
    if follow(round, end, so_far.up_to(round.stops[end].turn)) is some(plan) { return plan }
  }

  spec from = so_far.end()
  longer = so_far.followed_by(tile) else panic("the round played this tile from here")
  proof rules.mail_changes_no_arrival(
    round.town.value,
    tile,
    round.stops[at],
    round.stops[at + 1],
    from,
    longer.end(),
  )
  follow(round, at + 1, longer)
}

// Returns the positions of the stops that end a stroll from this one, earliest first.
fn stroll_ends(round: Plan, start: Size) -> List<Size> {
  require start < round.tiles.size
  claim every end in result {
    start < end < round.stops.size and round.stops[end].landing == round.stops[start].landing
  }

  var ends = List<Size>()
  if round.tiles[start] is not :walk(_) { return ends }
  for at in start + 1..round.tiles.size {
    if round.tiles[at] is :board(_) { break }
    if round.tiles[at] == :walk(round.stops[start].landing) { ends.push(at + 1) }
  }

  ends
}
