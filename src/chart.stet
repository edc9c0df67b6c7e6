// A town's map, read from a drawing in charts/.
//
// Each square is two characters wide: "~~" is water, ".." a towpath, "==" a bridge and "A " a
// landing. A landing is named by the lower-case word that begins with its letter. The rest, "^" for
// a tree and "#" for a house, is scenery.
import ./town { Landing, WalkingTurns }

pub const square_width = 2
pub const chart_columns = 50
pub const chart_rows = 14

const squares_walked_per_turn = 5

pub data Square { x: Int, y: Int }

pub table Ground | is_afloat: Bool | is_walkable: Bool {
  land           | false           | false
  water          | true            | false
  towpath        | false           | true
  bridge         | true            | true
}

pub type Chart {
  pub readonly rows: List<Text>,
  pub readonly landings: Map<Landing, Square> = Map(),
  // The squares of each towpath, with both of its landings, in each direction.
  pub readonly towpaths: Map<(Landing, Landing), List<Square>> = Map(),
}

pub fn Chart.new(drawing: Str) -> Chart {
  var chart = Chart { rows: drawing.lines().map(line => line.pad_end(chart_columns)) }
  for y, line in drawing.lines() {
    for column, mark in line.char_list() {
      if mark is 'A'..='Z' {
        chart.landings[mark] = Square { x: column / square_width, y }
      }
    }
  }

  for from, start in chart.landings {
    for to, end in chart.landings {
      if from == to { continue }
      route =
        shortest_route(start, square => square == end, square => chart.ground(square).is_walkable)
      if route is some(squares) { chart.towpaths[(from, to)] = squares }
    }
  }

  chart
}

pub fn Chart.ground(self, square: Square) -> Ground {
  row = @rows.get(square.y) else return :land
  match row.get(square.x * square_width) {
    some('~') => :water
    some('.') => :towpath
    some('=') => :bridge
    else => :land
  }
}

pub fn Chart.name(self, landing: Landing) -> Text {
  for row in @rows {
    for word in row.split_in(ascii_set(" ~.=^#")) {
      if word.strip_prefix("{landing.lower_ascii()}") is some(rest) { return "{landing}{rest}" }
    }
  }

  panic("landing {landing} has no name on the chart")
}

// A towpath takes as long as it looks, to the nearest turn.
pub fn Chart.walking_turns(self) -> Map<(Landing, Landing), WalkingTurns> {
  var turns = Map<(Landing, Landing), WalkingTurns>()
  for ends, squares in @towpaths {
    turns[ends] = (squares.size - 1 + squares_walked_per_turn / 2) / squares_walked_per_turn
  }

  turns
}

// Returns the water that's nearest to a square, leaving out bridges and squares that are taken.
pub fn Chart.free_water_near(self, start: Square, taken: [Square]) -> Square {
  route = shortest_route(
    start,
    square => @ground(square) is :water and not taken.has(square),
    square => @ground(square).is_afloat,
  )
  route?.last() else panic("there's no water near {start}")
}

// Returns the squares that a boat passes, from one landing's berth to the other's.
pub fn Chart.waterway(self, from: Landing, to: Landing) -> List<Square> {
  start = @free_water_near(@landings[from], [])
  end = @free_water_near(@landings[to], [])
  shortest_route(start, square => square == end, square => @ground(square).is_afloat)
    else panic("no canal joins {from} to {to}")
}

fn shortest_route(
  start: Square,
  is_goal: fn(Square) -> Bool,
  is_open: fn(Square) -> Bool,
) -> List<Square>? {
  var came_from = Map.of_pairs([(start, start)]), waiting = Deque<Square>()
  waiting.push_back(start)
  while waiting.pop_front() is some(square) {
    if is_goal(square) {
      var route: List<Square> = [square]
      while route[0] != start { route.insert(0, came_from[route[0]]) }
      return route
    }

    for (right, down) in [(0, 1), (0, -1), (1, 0), (-1, 0)] {
      next = Square { x: square.x + right, y: square.y + down }
      if not came_from.has(next) and (is_open(next) or is_goal(next)) {
        came_from[next] = square
        waiting.push_back(next)
      }
    }
  }

  none
}
