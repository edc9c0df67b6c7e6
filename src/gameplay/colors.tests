// Every mark can be seen on a terminal with 16 colors.
import extra/tui { Color, Frame, Style, format_runs }
import /src/puzzles { puzzles }
import /src/screen/look { run }
import /src/solver { fastest_finish }
import ./keys { enter, esc, home, keys_for, right }
import ./player { Cover, Player, Showing, player_at, player_in }

// The number of one of the 16 colors, of which 8 to 15 are bright.
fn color_number(color: Color, usual: Int) -> Int {
  if color is :usual { return usual }
  if color is :numbered(number) and number < 16 { return number }
  plain: [Color; 8] = [:black, :red, :green, :yellow, :blue, :magenta, :cyan, :white]
  plain.find(color) else panic("{color} isn't one of the 16")
}

// Goes by the codes that a terminal with 16 colors is sent. Its usual colors may be white on black
// or black on white, and it may show a bright background as a plain one.
fn is_hidden_in_16_colors(style: Style) -> Bool {
  codes = format_runs([run("x", style)], :ansi16).strip_prefix("\x1b[") else return false
  sent = Style {}.after_codes(codes.cut('m').0)
  [(7, 0), (0, 7)].any(((usual_color, usual_background)) => {
    var mark = color_number(sent.color, usual_color)
    var background = color_number(sent.background, usual_background)
    if sent.reverse { swap(edit mark, edit background) }
    mark == background or mark == background % 8
  })
}

fn hidden_marks(frame: Frame) -> Text {
  var marks = ""
  for row in frame.runs() {
    for piece in row {
      if is_hidden_in_16_colors(piece.style) { marks.add(piece.text.trim()) }
    }
  }

  marks
}

test "with 16 colors, trees and waits show in the plan, in its playback and behind its outcome" {
  var player = Player {}
  frame = player.frame_after("1wwb{each("", enter, "{enter}{enter}")}")
  expect frame.text().contains("♣") and frame.text().contains("A__A__A")
  expect hidden_marks(frame) == ""
}

test "with 16 colors, no mark is hidden on any kind of screen" {
  var player = player_at(each(Showing.all), each(Cover.all))
  expect hidden_marks(player.frame_after("")) == ""
}

// Between them, the nine puzzles have every map, boat color and kind of tile.
test "with 16 colors, no mark is hidden on any turn of a round, or in its outcome or record" {
  set_time_limit(120s)
  var player = player_in(each(0..puzzles.size))
  start = player.app.level.blank_plan().up_to(each(0, player.app.level.target()))
  plan = fastest_finish(start, 99) else panic("the carrier is stranded")
  _ = player.press(keys_for(plan))
  for keys in [home] + List.filled(plan.end().turn, right) + [enter, enter, "{enter}{esc}"] {
    expect hidden_marks(player.frame_after(keys)) == ""
  }
}
