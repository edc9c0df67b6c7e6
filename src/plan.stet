// A day's plan. Only this module can change one, so every plan in the game keeps the rules.
import ./rules { Stop, Tile, first_stop, is_allowed, is_handover, is_step, step }
import ./town { Town, Turn, is_moored }

pub type Plan {
  pub readonly town: Frozen<Town>,
  pub readonly tiles: List<Tile>,
  // A tile starts from the stop at its own position, and ends at the next.
  pub readonly stops: List<Stop>,
}
  claim @stops.size == @tiles.size + 1
  // It starts at the post office with a full bag, and each tile follows from the one before.
  claim @stops[0].landing == @town.post_office and @stops[0].turn == 0
  claim is_handover(@town.value, @town.mail.map(_ => false), @stops[0])
  claim every at, tile in @tiles { is_step(@town.value, @stops[at], tile, @stops[at + 1]) }

pub fn Plan.new(take town: Town) -> Plan {
  claim identical(result.town.value, town) and result.tiles.is_empty()

  start = first_stop(town)
  Plan { town: Frozen.of(town), tiles: [], stops: [start] }
}

pub fn Plan.end(self) -> read Stop { @stops[@tiles.size] }

pub fn Plan.is_finished(self) -> Bool {
  claim result == every item in 0..@town.mail.size { is_delivered_by(self, @tiles.size, item) }

  @end().is_finished()
}

// Returns the plan with one more tile, or none if that can't be played at its end.
pub fn Plan.followed_by(take self, tile: Tile) -> Plan? {
  claim (result is not none) == is_allowed((old self).town.value, (old self).end(), tile)
  claim if result is some(longer) {
    identical(longer.town, old @town)
      and longer.tiles == old @tiles + [tile]
      and longer.stops == old @stops + [longer.end()]
      and is_step(longer.town.value, (old self).end(), tile, longer.end())
  }

  next = try step(@town.value, @end(), tile)
  Plan { town, tiles, stops } = take self
  Plan { town, tiles: tiles + [tile], stops: stops + [next] }
}

pub fn Plan.first_tiles(self, count: Size) -> Plan {
  require count <= @tiles.size
  claim identical(result.town, @town) and result.tiles == @tiles[..count]
  claim result.stops == @stops[..count + 1]

  Plan { town: @town, tiles: @tiles[..count], stops: @stops[..count + 1] }
}

// Returns the position of the stop that the carrier is at on this turn, or else last left.
pub fn Plan.last_stop_index(self, turn: Turn) -> Size {
  claim result < @stops.size and @stops[result].turn <= turn
  claim result == @tiles.size or turn < @stops[result + 1].turn

  // No other stop is on that turn.
  claim every at, stop in @stops {
    if stop.turn == turn { at == result }
  }

  @stops.find_last_where(stop => stop.turn <= turn) else panic("a plan starts on turn 0")
}

// Returns the plan that a tile placed on this turn would follow. Past the end, the carrier waits
// until that turn, or until the last of the mail is delivered if that's sooner.
pub fn Plan.up_to(self, turn: Turn) -> Plan {
  spec kept = @last_stop_index(turn)
  claim identical(result.town, @town) and result.tiles.size >= kept
  claim result.tiles[..kept] == @tiles[..kept] and result.stops[kept] == @stops[kept]
  claim every at in 0..kept { result.stops[at] == @stops[at] }
  claim every at in kept..result.tiles.size {
    result.tiles[at] is :wait and not result.stops[at].is_finished()
  }

  claim result.end().turn <= turn and result.end().landing == @stops[kept].landing
  claim if turn <= @end().turn {
    result.tiles.size == kept
  } else {
    result.end().turn == turn or result.is_finished()
  }

  var plan = @first_tiles(@last_stop_index(turn))
  if turn <= @end().turn { return plan }
  while plan.end().turn < turn and not plan.is_finished() {
    plan = plan.followed_by(:wait) else panic("waiting is always allowed")
  }

  plan
}

// Returns the stop that a tile placed on this turn would start from. Past the end, that's where
// waiting would lead, and so may not be one of the plan's own stops.
pub fn Plan.start_of_tile_on(self, turn: Turn) -> Stop {
  claim if @up_to(turn) returns so_far { result == so_far.end() }

  // Every frame asks, so this copies the plan only if there are waits to add.
  if turn <= @end().turn { @stops[@last_stop_index(turn)] } else { @up_to(turn).end() }
}

// The item is delivered at this stop, and wasn't before.
pub spec fn changes_hands(plan: Plan, at: Int, item: Int) -> Bool {
  is_delivered_by(plan, at, item) and not is_delivered_by(plan, at - 1, item)
}

// Returns the positions of the mail that's delivered at this stop.
pub fn Plan.handed_over_at(self, at: Size) -> List<Size> {
  require at < @stops.size
  claim every item: Size { result.has(item) == changes_hands(self, at, item) }

  // Nothing is listed unless its boat is there.
  claim every item in result { meets_addressee(self, at, item) }

  // They're in the mail's order, so none is listed twice, and a reply follows what it answers.
  claim every later in 1..result.size { result[later - 1] < result[later] }

  var items = List<Size>()
  for item, is_delivered in @stops[at].delivered {
    invariant every done: Size {
      items.has(done) == (done < item and changes_hands(self, at, done))
    }

    if is_delivered and (at == 0 or not @stops[at - 1].delivered[item]) { items.push(item) }
  }

  items
}

// The carrier never steps onto a boat that isn't there.
pub proof fn boards_only_in_person(plan: Plan, at: Size) {
  require at < plan.tiles.size

  claim if plan.tiles[at] is :board(boat) {
    plan.town.boats[boat].landing_at(plan.stops[at].turn) == plan.stops[at].landing
  }
}

// At this stop, the carrier shares a landing with the boat that this item is addressed to.
pub spec fn meets_addressee(plan: Plan, at: Int, item: Int) -> Bool {
  plan.stops.get(at) is some(stop)
    and plan.town.mail.get(item) is some(mail)
    and is_moored(plan.town.boats[mail.to], stop.landing, stop.turn)
}

pub spec fn is_delivered_by(plan: Plan, at: Int, item: Int) -> Bool {
  plan.stops.get(at) is some(stop) and stop.delivered.get(item) == true
}

// Nothing counts as delivered until the carrier has met its addressee.
pub proof fn delivers_only_in_person(plan: Plan, at: Size, item: Size) {
  require is_delivered_by(plan, at, item)

  claim any met in 0..=at {
    meets_addressee(plan, met, item) and is_delivered_by(plan, met, item)
  }

  if at > 0 and is_delivered_by(plan, at - 1, item) { delivers_only_in_person(plan, at - 1, item) }
}

// No reply is delivered until the carrier has met its writer, and given them what it answers.
pub proof fn collects_before_delivering(plan: Plan, at: Size, reply: Size, original: Size) {
  require is_delivered_by(plan, at, reply)
  require plan.town.mail.get(reply) is some(mail) and mail.answers == original

  claim any met in 0..=at {
    meets_addressee(plan, met, original) and is_delivered_by(plan, met, original)
  }

  if at > 0 and is_delivered_by(plan, at - 1, reply) {
    collects_before_delivering(plan, at - 1, reply, original)
  } else {
    delivers_only_in_person(plan, at, original)
  }
}

// Time only goes forward, and what has been delivered stays delivered.
pub proof fn never_goes_back(plan: Plan, earlier: Size, later: Size) {
  require earlier < later < plan.stops.size
  claim plan.stops[earlier].turn < plan.stops[later].turn
  claim every item in 0..plan.town.mail.size {
    if is_delivered_by(plan, earlier, item) { is_delivered_by(plan, later, item) }
  }

  if earlier + 1 < later { never_goes_back(plan, earlier, later - 1) }
}

// Whatever has been delivered changed hands at some stop.
pub proof fn no_handover_is_missed(plan: Plan, by_stop: Size, item: Size) {
  require is_delivered_by(plan, by_stop, item)
  claim any at in 0..=by_stop { changes_hands(plan, at, item) }

  if is_delivered_by(plan, by_stop - 1, item) { no_handover_is_missed(plan, by_stop - 1, item) }
}

pub proof fn nothing_changes_hands_twice(plan: Plan, first: Size, later: Size, item: Size) {
  require first < later < plan.stops.size and changes_hands(plan, first, item)
  claim not changes_hands(plan, later, item)

  if first + 1 < later { never_goes_back(plan, first, later - 1) }
}
