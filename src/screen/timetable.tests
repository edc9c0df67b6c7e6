import extra/term_ui as ui
import /src/catalog { Position }
import /src/desk { Desk }
import /src/level { Level }
import /src/puzzles { puzzles }
import /src/samples { delivery_turns, island_town, move_cursor_to, plan_of, wander }

fn draw_at_desk(plan: Plan, cursor: Turn, target: Turn) -> Frame {
  var desk = Desk(plan)
  move_cursor_to(edit desk, cursor)
  draw(plan, cursor, target, desk.waits_until())
}

fn rows(tiles: [Tile], cursor: Turn, target: Turn = 9) -> List<Text> {
  draw_at_desk(plan_of(island_town(), tiles), cursor, target).text().lines().map(line => "{line}")
}

test "the plan lines up with the loops, and deliveries are checked off" {
  shown = rows([:wait, :board(0)], 3)
  expect shown[0].starts_with("Turn 3      0  1  2  3  4  5")
  expect shown[1].starts_with("1 Heron    │B  A  ~  C✓ ~ │B")
  expect shown[2].starts_with("2 Otter    │C  ~  D │C✓ ~  D")
  expect shown[3].starts_with("@ Plan      A__A 1─► C")
}

test "without color, the landings are the only letters in a plan, and all of it that's reversed" {
  frame = draw_at_desk(plan_of(island_town(), [:wait, :board(0), :board(1), :board(1)]), 0, 9)
  expect frame.text().lines()[3] == "@ Plan      A__A 1─► C 2─► D2►C"
  expect ui.highlighted_text(frame).lines()[3].replace(" ", "") == "AACDC"
}

test "it scrolls to keep some turns in view past the cursor" {
  shown = rows([:walk('B'), :wait], 15)
  expect shown[0].starts_with("Turn 15     1  2  3") and shown[0].contains("22 23")
  expect shown[3].starts_with("@ Plan     »»» B__B")
}

test "the target has brackets just when it's in view, and keeps its column" {
  target = each(5, 10, 22)
  for cursor in 0..130 {
    heading = rows([], cursor, target)[0]
    column = target - max(cursor - 14, 0)
    expect heading.starts_with("Turn {cursor} ")
    expect (heading.count("["), heading.count("]")) == if column >= 0 { (1, 1) } else { (0, 0) }
    if column >= 0 { expect heading[..14 + 3 * column].ends_with("[{target}]") }
  }
}

test "a tile that ends on the first turn in view still leads up to its stop" {
  expect rows([:wait, :wait], 15)[3].starts_with("@ Plan     _A__A")
}

test "waits that aren't placed are dotted, and their deliveries aren't checked off" {
  shown = draw_at_desk(Level(puzzles[2]).blank_plan(), 2, 10).text()
  expect shown.lines()[4].trim_end() == "@ Plan      A..A..A" and not shown.contains("✓")
  expect rows([:wait], 3)[3].trim_end() == "@ Plan      A__A..A..A"
  expect rows([:wait], 40)[3].trim_end() == "@ Plan     .A{"..A".repeat(14)}"
}

test "each boat's row is its loop, with a check mark just where it gets mail" (
  puzzle: Position,
  picks: [u8; 40],
  cursor: u8,
) {
  level = Level(puzzles[puzzle])
  plan = wander(level.blank_plan(), picks)
  deliveries = delivery_turns(plan)
  now = Int(cursor) % (plan.end().turn + 10)
  shown =
    draw_at_desk(plan, now, level.target()).text().lines().map(line => line.pad_end(80).char_list())
  for at, boat in plan.town.boats {
    var visits = List<Int?>()
    for item, mail in plan.town.mail {
      if mail.to == at { visits.push(deliveries[item]) }
    }

    for column in 0..23 {
      turn = max(now - 14, 0) + column
      expect shown[at + 1][12 + 3 * column] == (boat.circuit[turn % boat.circuit.size] else '~')
      expect (shown[at + 1][13 + 3 * column] == '✓') == visits.has(turn)
    }
  }
}

// The whole of the plan's row from turn 0, with three columns for each turn.
fn unscrolled_row(plan: Plan, cursor: Turn) -> Text {
  var row = " A"
  for at, tile in plan.tiles {
    next = plan.stops[at + 1]
    turns = next.turn - plan.stops[at].turn
    row += match tile {
      :wait => "__"
      :walk(_) => if turns == 1 { "»»" } else { " {"»»»".repeat(turns - 1)} " }
      :board(boat) => if turns == 1 {
        "{boat + 1}►"
      } else {
        " {boat + 1}─{"───".repeat(turns - 2)}► "
      }
    }

    row = "{row.pad_end(1 + 3 * next.turn)}{next.landing}"
  }

  // The first choice is always to wait.
  waited = wander(plan, List.filled(max(cursor - plan.end().turn, 0), u8(0)))
  row + "..{plan.end().landing}".repeat(waited.tiles.size - plan.tiles.size)
}

test "the plan's row has every stop and tile in view, under its own turn" (
  puzzle: Position,
  picks: [u8; 40],
  cursor: u8,
) {
  level = Level(puzzles[puzzle])
  plan = wander(level.blank_plan(), picks)
  now = Int(cursor) % (plan.end().turn + 10)
  first = max(now - 14, 0)
  shown = draw_at_desk(plan, now, level.target()).text().lines().map(line => line.pad_end(80))
  whole = unscrolled_row(plan, now).pad_end(3 * first + 69).char_list()
  expect shown[plan.town.boats.size + 1].char_list()[11..] == whole[3 * first..3 * first + 69]
  expect shown[0][11..].replace("[", " ").replace("]", " ").words().map(turn => "{turn}")
    == List.filled_by(23, column => "{(first + column) % 100}")
}
