import ./samples { island_town, plan_of }

fn desk_with(tiles: [Tile]) -> Desk {
  var desk = Desk(Plan(island_town()))
  for tile in tiles { desk.place(tile) }
  desk
}

test "after a look ahead, a tile follows waits up to the cursor" {
  var desk = desk_with([:wait])
  desk.move_cursor(20)
  desk.place(:walk('B'))
  expect desk.plan.tiles == List.filled(21, Tile.wait) + [Tile.walk('B')] and desk.cursor == 23
}

test "a tile replaces the one under the cursor, and those after it" {
  var desk = desk_with([:wait, :walk('B'), :wait])
  desk.cursor = each(1, 2)
  desk.place(:board(0))
  expect desk.plan.tiles == [:wait, :board(0)]
}

test "a boat can be boarded just when it's at the landing on the cursor's turn" {
  var desk = desk_with([:wait])
  desk.cursor = each(2..6)
  expect desk.place(:board(0)) fails :not_allowed
  desk.cursor = 6
  expect desk.place(:board(0)) succeeds
}

test "nothing goes after the last delivery" {
  var desk = desk_with([:wait, :board(0)])
  desk.move_cursor(each(0, 3))
  expect desk.place(:wait) fails :already_finished
}

type Action = wait | walk | board | remove | clear | move(i8)

test "undo goes back through every change" (actions: List<Action>) {
  var desk = desk_with([]), history = List<List<Tile>>()
  for action in actions {
    before = copy desk.plan.tiles
    match action {
      :wait => desk.place(:wait) catch _ { continue }
      :walk => desk.place(:walk(if desk.here().landing == 'A' { 'B' } else { 'A' })) catch _ {
        continue
      }
      :board => desk.place(:board(0)) catch _ { continue }
      :remove => desk.remove_last_tile()
      :clear => desk.clear()
      :move(turns) => desk.move_cursor(Int(turns))
    }

    if action is :wait | :walk | :board or desk.plan.tiles != before { history.push(before) }
  }

  for tiles in reverse history {
    desk.undo()
    expect desk.plan.stops == plan_of(island_town(), tiles).stops and desk.plan.tiles == tiles
  }

  desk.undo()
  expect desk.plan.tiles.is_empty()
}
