// Draws the posted loops and the day's plan, with a column for each turn.
import extra/tui { Frame, Run, Style }
import /src/plan { Plan, changes_hands }
import /src/rules { Tile }
import /src/town { Turn, is_moored }
import ./look { boat_style, carrier_style, ink, muted, paper, run, sand, strong }

const label_columns = 11
const turn_columns = 3
const turns_shown = 23
const turns_shown_ahead = 8

const timetable_columns = label_columns + turns_shown * turn_columns

// This looks like a landing on the map, but is reversed so that it still shows without color.
const stop_style = Style { color: paper, background: ink, bold: true, reverse: true }

// In a look ahead, `waits_until` is the turn on which its waits would end.
pub fn draw(plan: Plan, cursor: Turn, target: Turn, waits_until: Turn?) -> Frame {
  boats = plan.town.boats
  first = max(cursor + turns_shown_ahead + 1 - turns_shown, 0)
  var grid = Frame.new((turns_shown * turn_columns, boats.size + 2))
  for turn in first..first + turns_shown {
    draw_turn(edit grid, (turn - first) * turn_columns, plan, turn, turn == cursor)
  }

  draw_tiles(edit grid, plan, first)
  if waits_until is some(until) { draw_unplaced_waits(edit grid, plan, first, until) }

  var frame = Frame.new((timetable_columns, grid.rows))
  frame.put_frame(label_columns, 0, grid)
  frame.put(0, 0, "Turn {cursor}", strong)
  if first <= target < first + turns_shown {
    mark_target(edit frame, label_columns + (target - first) * turn_columns, target, cursor)
  }

  for at, boat in boats {
    put_label(edit frame, at + 1, "{at + 1} {boat.name}", boat_style(at))
  }

  put_label(edit frame, boats.size + 1, "@ Plan", carrier_style)
  frame
}

// Round two digits, the first bracket takes the gap before the turn's own columns.
fn mark_target(edit frame: Frame, column: Int, target: Turn, cursor: Turn) {
  mark = "[{target}]"
  style = Style { ..strong, reverse: target == cursor }
  frame.put(column + turn_columns - mark.size, 0, mark, style)
}

fn put_label(edit frame: Frame, row: Int, text: Str, style: Style) {
  frame.put(0, row, text.pad_end(label_columns - 1), style)
}

fn draw_turn(edit grid: Frame, column: Int, plan: Plan, turn: Turn, is_cursor: Bool) {
  faint = Style { dim: not is_cursor, reverse: is_cursor }

  // There's room for two digits. The label has the cursor's turn in full.
  grid.put(column, 0, "{turn % 100} ".pad_start(turn_columns), faint)

  for at, boat in plan.town.boats {
    lap_mark = if turn % boat.circuit.size == 0 { "│" } else { " " }
    check = if delivers_to(plan, at, turn) { "✓" } else { " " }
    grid.put(column, at + 1, "{lap_mark}~ ", faint)
    if boat.landing_at(turn) is some(landing) {
      style = if check == " " { Style { ..strong, reverse: is_cursor } } else { boat_style(at) }
      grid.put(column + 1, at + 1, "{landing}{check}", style)
    }
  }
}

// Whether the boat's row has a check mark on this turn.
fn delivers_to(plan: Plan, boat: Size, turn: Turn) -> Bool {
  claim result == any at, stop in plan.stops {
    stop.turn == turn
      and any item, mail in plan.town.mail { mail.to == boat and changes_hands(plan, at, item) }
  }

  // There's never a mark on a turn when the carrier and the boat are apart.
  claim if result {
    any stop in plan.stops {
      stop.turn == turn and is_moored(plan.town.boats[boat], stop.landing, turn)
    }
  }

  at = plan.last_stop_index(turn)
  plan.stops[at].turn == turn
    and plan.handed_over_at(at).any(item => plan.town.mail[item].to == boat)
}

// Each stop is its landing's letter, and each tile fills the gap between two of them.
fn draw_tiles(edit grid: Frame, plan: Plan, first: Turn) {
  row = grid.rows - 1
  for at in plan.last_stop_index(max(first - 1, 0))..=plan.last_stop_index(first + turns_shown) {
    stop = plan.stops[at]
    column = (stop.turn - first) * turn_columns + 1
    grid.put(column, row, "{stop.landing}", stop_style)
    tile = plan.tiles.get(at) else continue
    width = (plan.stops[at + 1].turn - stop.turn) * turn_columns - 1
    grid.put_row(column + 1, row, [face(tile, width)])
  }
}

// They're dotted, so that they can be told from placed tiles without color.
fn draw_unplaced_waits(edit grid: Frame, plan: Plan, first: Turn, until: Turn) {
  end = plan.end()
  for turn in max(end.turn + 1, first)..=until {
    grid.put((turn - first) * turn_columns - 1, grid.rows - 1, "..{end.landing}", muted)
  }
}

// A tile has no letters, so that only the landings do. If there's room, it stands clear of them.
fn face(tile: Tile, width: Int) -> Run {
  margin = if width < turn_columns { "" } else { " " }
  length = width - 2 * margin.size
  (marks, style) = match tile {
    :wait => ("_".repeat(length), Style { color: ink, background: :numbered(248) })
    :walk(_) => ("»".repeat(length), Style { color: ink, background: sand })
    :board(boat) => ("{boat + 1}{"─".repeat(length - 2)}►", boat_style(boat))
  }

  run("{margin}{marks}{margin}", style)
}
