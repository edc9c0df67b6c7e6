// Where the player draws up a plan: the time cursor, and placing and taking back tiles.
import ./plan { Plan }
import ./rules { Stop, Tile, is_allowed }
import ./town { Turn }

// How to undo a change: keep this many tiles, and put these back after them.
data Undo { kept: Size, removed: List<Tile> }

// Only `place` and `apply` change a desk from outside, so their claims cover every change.
pub type Desk { pub readonly plan: Plan, pub readonly cursor: Turn = 0, undos: List<Undo> = [] }
  // Whatever is done at a desk, undo included, its plan stays in the same town.
  claim every method { identical(@plan.town, old @plan.town) }

// The plans that these undos lead back through from `tiles`, latest first, beginning with that one.
spec fn versions(tiles: [Tile], undos: [Undo]) -> [[Tile]] {
  claim result.size == undos.size + 1 and result[0] == tiles

  undo = undos.last() else return [tiles]
  [tiles] + versions(tiles.first_items(undo.kept) + undo.removed, undos[..undos.size - 1])
}

// The plan's tiles as they are, and then as they were before each change that can be undone.
pub spec fn history(desk: Desk) -> [[Tile]] { versions(desk.plan.tiles, desk.undos) }

pub type Refusal = already_finished | waiting_finishes | not_allowed

// What the player can do at the desk, other than place a tile.
pub type Command = earlier | later | to_start | to_end | take_back | clear | undo

pub fn Desk.new(take plan: Plan) -> Desk { Desk { plan } }

// Placing a tile keeps this many, and replaces the rest.
pub fn Desk.tiles_kept(self) -> Size {
  // They're the tiles that have ended by the cursor's turn.
  claim result < @plan.stops.size and @plan.stops[result].turn <= @cursor
  claim result == @plan.tiles.size or @cursor < @plan.stops[result + 1].turn

  @plan.last_stop_index(@cursor)
}

// Where the next tile starts from.
pub fn Desk.here(self) -> Stop { @plan.start_of_tile_on(@cursor) }

// Whether getting to the cursor takes waits that haven't been placed.
pub fn Desk.is_looking_ahead(self) -> Bool {
  claim if @plan.up_to(@cursor) returns so_far { result == (so_far.tiles.size > @plan.tiles.size) }

  @cursor > @plan.end().turn and not @plan.is_finished()
}

// The turn on which those waits would end. It's none unless the player is looking ahead.
pub fn Desk.waits_until(self) -> Turn? {
  if @is_looking_ahead() { @here().turn } else { none }
}

// The rules allow the tile at the cursor, and there's still mail to deliver there. Or else it's a
// wait, and stands for the waits that would finish the round.
pub spec fn can_place(desk: Desk, tile: Tile) -> Bool {
  if desk.here().is_finished() {
    desk.is_looking_ahead() and tile is :wait
  } else {
    is_allowed(desk.plan.town.value, desk.here(), tile)
  }
}

// The plan up to the cursor and then the tile, though nothing goes after the last delivery.
pub spec fn tiles_with(desk: Desk, tile: Tile) -> [Tile] {
  so_far = desk.plan.up_to(desk.cursor)
  if so_far.is_finished() { so_far.tiles } else { so_far.tiles + [tile] }
}

pub fn Desk.place(edit self, tile: Tile) {
  // A tile is refused only for a reason, and then the plan is left alone.
  claim succeeds == can_place(old self, tile)
  claim if fails { identical(self, old self) }
  claim if succeeds { changes_to(old self, tiles_with(old self, tile), self) }

  var plan = @plan.up_to(@cursor)
  if plan.is_finished() {
    if not @is_looking_ahead() { fail Refusal.already_finished }
    if tile is not :wait { fail Refusal.waiting_finishes }
  } else {
    plan = plan.followed_by(tile) else fail Refusal.not_allowed
  }

  @change_after(@tiles_kept(), plan)
}

// The plan now has these tiles, and one undo would bring back what there was before.
pub spec fn changes_to(before: Desk, tiles: [Tile], after: Desk) -> Bool {
  after.plan.tiles == tiles and history(after) == [tiles] + history(before)
}

// What each command does to the plan, and to what can be undone.
pub spec fn obeys(before: Desk, command: Command, after: Desk) -> Bool {
  tiles = before.plan.tiles
  match command {
    :take_back if tiles.size > 0 => changes_to(before, tiles[..tiles.size - 1], after)
    :clear if tiles.size > 0 => changes_to(before, [], after)
    :undo if history(before).size > 1 =>
      after.plan.tiles == history(before)[1] and history(after) == history(before)[1..]
    else => after.plan.tiles == tiles and history(after) == history(before)
  }
}

pub fn Desk.apply(edit self, command: Command) {
  claim obeys(old self, command, self)

  match command {
    :earlier => @cursor = max(@cursor - 1, 0)
    :later => @cursor += 1
    :to_start => @cursor = 0
    :to_end => @cursor = @plan.end().turn
    :take_back => @take_back()
    :clear => @clear()
    :undo => @undo()
  }
}

fn Desk.take_back(edit self) {
  if not @plan.tiles.is_empty() { @keep_only(@plan.tiles.size - 1) }
}

fn Desk.clear(edit self) {
  if not @plan.tiles.is_empty() { @keep_only(0) }
}

fn Desk.undo(edit self) {
  claim obeys(old self, :undo, self)

  undo = @undos.pop() else return
  @plan = @plan.first_tiles(undo.kept)
  for at, tile in undo.removed {
    invariant @plan.tiles == (old @plan.tiles).first_items(undo.kept) + undo.removed[..at]

    @plan = @plan.followed_by(tile) else panic("it was placed before")
  }

  @cursor = @plan.end().turn
}

fn Desk.keep_only(edit self, kept: Size) { @change_after(kept, @plan.first_tiles(kept)) }

fn Desk.change_after(edit self, kept: Size, take plan: Plan) {
  proved require identical(plan.town, @plan.town)

  @undos.push(Undo { kept, removed: @plan.tiles[kept..] })
  @plan = plan
  @cursor = @plan.end().turn
}
