import ./samples { island_town, move_cursor_to, plan_of }

fn desk_with(tiles: [Tile]) -> Desk {
  var desk = Desk(Plan(island_town()))
  for tile in tiles { desk.place(tile) }
  desk
}

test "after a look ahead, a tile follows waits up to the cursor" {
  var desk = desk_with([:wait])
  move_cursor_to(edit desk, 21)
  desk.place(:walk('B'))
  expect desk.plan.tiles == List.filled(21, Tile.wait) + [Tile.walk('B')] and desk.cursor == 23
}

test "a tile replaces the one under the cursor, and those after it" {
  var desk = desk_with([:wait, :walk('B'), :wait])
  move_cursor_to(edit desk, each(1, 2))
  desk.place(:board(0))
  expect desk.plan.tiles == [:wait, :board(0)]
}

test "a boat can be boarded just when it's at the landing on the cursor's turn" {
  var desk = desk_with([:wait])
  move_cursor_to(edit desk, each(2..6))
  expect desk.place(:board(0)) fails :not_allowed
  move_cursor_to(edit desk, 6)
  expect desk.place(:board(0)) succeeds
}

test "nothing goes after the last delivery" {
  var desk = desk_with([:wait, :board(0)])
  move_cursor_to(edit desk, each(3, 6))
  expect desk.place(:wait) fails :already_finished
}

type Action = wait | walk | board | take_back | clear | move(i8)

test "undo goes back through every change" (actions: List<Action>) {
  var desk = desk_with([]), history = List<List<Tile>>()
  for action in actions {
    before = copy desk.plan.tiles
    match action {
      :wait => desk.place(:wait) catch _ { continue }
      :walk => desk.place(:walk(if desk.here().landing == 'A' { 'B' } else { 'A' })) catch _ {
        continue
      }
      :board => desk.place(:board(0)) catch _ { continue }
      :take_back => desk.apply(:take_back)
      :clear => desk.apply(:clear)
      :move(turns) => for _ in 0..Int(turns).abs() {
        desk.apply(if turns < 0 { :earlier } else { :later })
      }
    }

    if action is :wait | :walk | :board or desk.plan.tiles != before { history.push(before) }
  }

  for tiles in reverse history {
    desk.apply(:undo)
    expect desk.plan.stops == plan_of(island_town(), tiles).stops and desk.plan.tiles == tiles
  }

  desk.apply(:undo)
  expect desk.plan.tiles.is_empty()
}
