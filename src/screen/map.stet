// Draws the canals, and everyone on them.
import extra/tui { Color, Frame, Style }
import /src/chart { Chart, Square, chart_columns, chart_rows, square_width }
import /src/scene { Carrier, Motion, Scene }
import ./look { boat_style, carrier_style, landing_style, paper, sand }

const grass: Color = :numbered(22)
const water = Style { color: :numbered(32), background: :numbered(25) }

// How each character of a chart's drawing looks.
fn scenery(mark: Char) -> (Char, Style) {
  match mark {
    '~' => ('~', water)
    '.' => ('·', Style { color: sand, background: :numbered(58) })
    '=' => ('═', Style { color: sand, background: :numbered(94) })
    '^' => ('♣', Style { color: :numbered(40), background: grass })
    '#' => ('⌂', Style { color: sand, background: grass })
    else => (mark, Style { color: paper, background: grass })
  }
}

table prow(motion: Motion) -> Char {
  :moored(landing) => landing
  :sailing(:north) => '▲'
  :sailing(:south) => '▼'
  :sailing(:east)  => '►'
  :sailing(:west)  => '◄'
}

pub fn draw(chart: Chart, scene: Scene) -> Frame {
  var frame = Frame.new((chart_columns, chart_rows))
  draw_chart(edit frame, chart)
  draw_milestones(edit frame, chart, scene.carrier)
  for boat, hull in scene.hulls {
    put(edit frame, hull.square, "{boat + 1}{prow(hull.motion)}", boat_style(boat))
  }

  square = match scene.carrier {
    :standing(landing) => chart.landings[landing]
    :walking(on_path) => on_path
    :aboard(boat) => scene.hulls[boat].square
  }

  frame.put(square.x * square_width + 1, square.y, "@", carrier_style)
  frame
}

fn draw_chart(edit frame: Frame, chart: Chart) {
  for y, row in chart.rows {
    for column, mark in row.char_list() {
      (glyph, style) = scenery(mark)
      frame.put(column, y, "{glyph}", style)
    }
  }

  for landing, square in chart.landings { put(edit frame, square, "{landing} ", landing_style) }
}

// A milestone halfway along each towpath says how many turns it takes. The carrier hides it in
// passing, since "2@" means aboard boat 2.
fn draw_milestones(edit frame: Frame, chart: Chart, carrier: Carrier) {
  for (from, to), turns in chart.walking_turns() {
    route = chart.towpaths[(from, to)]
    halfway = route[route.size / 2]
    if from < to and carrier != :walking(halfway) {
      put(edit frame, halfway, "{turns}", Style { ..scenery('.').1, color: paper })
    }
  }
}

fn put(edit frame: Frame, square: Square, text: Str, style: Style) {
  frame.put(square.x * square_width, square.y, text, style)
}
