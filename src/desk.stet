// Where the player draws up a plan: the time cursor, and placing and taking back tiles.
import ./plan { Plan }
import ./rules { Stop, Tile, is_allowed }
import ./town { Turn }

// How to undo a change: keep this many tiles, and put these back after them.
data Undo { kept: Size, removed: List<Tile> }

pub type Desk { pub readonly plan: Plan, pub cursor: Turn = 0, undos: List<Undo> = [] }
  // Whatever is done at a desk, undo included, its plan stays in the same town.
  claim every method { identical(@plan.town, old @plan.town) }

pub type Refusal = already_finished | not_allowed

// What the player can do at the desk, other than place a tile.
pub type Command = earlier | later | to_start | to_end | take_back | clear | undo

pub fn Desk.new(take plan: Plan) -> Desk { Desk { plan } }

// The next tile goes after this many, in place of the rest.
pub fn Desk.tiles_kept(self) -> Size { @plan.stop_by(@cursor) }

// Where the next tile starts from.
pub fn Desk.here(self) -> read Stop { @plan.stops[@tiles_kept()] }

pub fn Desk.move_cursor(edit self, turns: Int) { @cursor = max(@cursor + turns, 0) }

pub fn Desk.place(edit self, tile: Tile) {
  // A tile is refused only for a reason, and then the plan is left alone.
  claim succeeds == old (not @here().is_finished() and is_allowed(@plan.town.value, @here(), tile))
  claim if fails { identical(self, old self) }
  claim if succeeds {
    @plan.tiles == (old @plan.tiles)[..old @tiles_kept()] + [tile]
  }

  if @here().is_finished() { fail Refusal.already_finished }
  kept = @tiles_kept()
  longer = @plan.first_tiles(kept).followed_by(tile) else fail Refusal.not_allowed
  @change_after(kept, longer)
}

pub fn Desk.apply(edit self, command: Command) {
  match command {
    :earlier => @move_cursor(-1)
    :later => @move_cursor(1)
    :to_start => @cursor = 0
    :to_end => @cursor = @plan.end().turn
    :take_back => @remove_last_tile()
    :clear => @clear()
    :undo => @undo()
  }
}

pub fn Desk.remove_last_tile(edit self) {
  if not @plan.tiles.is_empty() { @keep_only(@plan.tiles.size - 1) }
}

pub fn Desk.clear(edit self) {
  if not @plan.tiles.is_empty() { @keep_only(0) }
}

pub fn Desk.undo(edit self) {
  undo = @undos.pop() else return
  @plan = @plan.first_tiles(undo.kept)
  for tile in undo.removed {
    @plan = @plan.followed_by(tile) else panic("it was placed before")
  }

  @cursor = @plan.end().turn
}

fn Desk.keep_only(edit self, kept: Size) { @change_after(kept, @plan.first_tiles(kept)) }

fn Desk.change_after(edit self, kept: Size, take plan: Plan) {
  proved require identical(plan.town, @plan.town)

  @undos.push(Undo { kept, removed: @plan.tiles[kept..] })
  @plan = plan
  @cursor = @plan.end().turn
}
