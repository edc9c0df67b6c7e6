// A Session runs the view with no terminal.
import extra/tui { Color, Frame, Style, format_runs }
import ./number_entry { Digit }
import ./puzzles { puzzles }
import ./samples { FewPicks }
import ./screen/look { run }
import ./solver { fastest_finish }
import ./gameplay/keys {
  backspace, ctrl_h, down, end, enter, esc, game_keys, home, keys_for, left, paste, right, up,
}
import ./gameplay/player { Cover, Player, Showing, player_at, player_in, screen_after }
import ./gameplay/reading { open_title, plan_row }

test "help goes back to where it was opened" {
  expect screen_after("1b?").contains("How to play")
  expect screen_after("1b?1{esc}") == screen_after("1b")
  expect screen_after("??") == screen_after("")
}

test "the help tells of the target, looking ahead, grades, pausing and quitting, above its keys" {
  rows = screen_after("1?").lines()
  expect rows[3].ends_with("brackets on the timetable, as in [5].")
  expect rows[17].ends_with("you see how things would be if you waited (..), and")
  expect rows[19].ends_with("puzzles numbered 1 to 9999.")
  expect rows[20].ends_with("e, m or h asks for one.")
  expect rows[21].ends_with("while the terminal is under 80 by 24.")
  expect rows[22].ends_with("q asks first if you have a plan or a record.")
  expect rows[23].starts_with("Esc back")
}

test "Ctrl-H takes back a tile, but not from the question or a small terminal" {
  var player = Player {}
  expect plan_row(player.press("1b1{ctrl_h}")) == "A »»» B"
  with_ride = player.press("u")
  expect plan_row(with_ride) == "A »»» B 1─► C"
  expect player.press("q").contains("Quit?") and player.press(ctrl_h) == with_ride
  _ = player.resize(79, 24)
  _ = player.press(ctrl_h)
  expect player.resize(80, 24) == with_ride
}

test "Ctrl-H removes a digit, and isn't an h on the list" {
  var player = Player {}
  list = player.press("")
  expect player.press(ctrl_h) == list
  expect open_title(player.press("h213{ctrl_h}2{enter}")) == "Hard 212"
}

// The game's keys that terminals send in more than one way.
table Spelling | usual: Str | other: Str {
  backspace    | backspace  | ctrl_h
  up           | up         | "\x1bOA"
  down         | down       | "\x1bOB"
  right        | right      | "\x1bOC"
  left         | left       | "\x1bOD"
  xterm_home   | home       | "\x1bOH"
  xterm_end    | end        | "\x1bOF"
  linux_home   | home       | "\x1b[1~"
  linux_end    | end        | "\x1b[4~"
  rxvt_home    | home       | "\x1b[7~"
  rxvt_end     | end        | "\x1b[8~"
}

test "a key does the same on every screen, whichever bytes are sent for it" {
  (showing, cover) = (each(Showing.all), each(Cover.all))
  var one = player_at(showing, cover), another = player_at(showing, cover)
  for key in Spelling.all {
    expect one.press(key.usual) == another.press(key.other) and one.app == another.app
  }
}

// The number of one of the 16 colors, of which 8 to 15 are bright.
fn color_number(color: Color, usual: Int) -> Int {
  if color is :usual { return usual }
  if color is :numbered(number) and number < 16 { return number }
  plain: [Color; 8] = [:black, :red, :green, :yellow, :blue, :magenta, :cyan, :white]
  plain.find(color) else panic("{color} isn't one of the 16")
}

// Goes by the codes that a terminal with 16 colors is sent. Its usual colors may be white on black
// or black on white, and it may show a bright background as a plain one.
fn is_hidden_in_16_colors(style: Style) -> Bool {
  codes = format_runs([run("x", style)], :ansi16).strip_prefix("\x1b[") else return false
  sent = Style {}.after_codes(codes.cut('m').0)
  [(7, 0), (0, 7)].any(((usual_color, usual_background)) => {
    var mark = color_number(sent.color, usual_color)
    var background = color_number(sent.background, usual_background)
    if sent.reverse { swap(edit mark, edit background) }
    mark == background or mark == background % 8
  })
}

fn hidden_marks(frame: Frame) -> Text {
  var marks = ""
  for row in frame.runs() {
    for piece in row {
      if is_hidden_in_16_colors(piece.style) { marks.add(piece.text.trim()) }
    }
  }

  marks
}

test "with 16 colors, trees and waits show in the plan, in its playback and behind its outcome" {
  var player = Player {}
  frame = player.frame_after("1wwb{each("", enter, "{enter}{enter}")}")
  expect frame.text().contains("♣") and frame.text().contains("A__A__A")
  expect hidden_marks(frame) == ""
}

test "with 16 colors, no mark is hidden on any kind of screen" {
  var player = player_at(each(Showing.all), each(Cover.all))
  expect hidden_marks(player.frame_after("")) == ""
}

// Between them, the nine puzzles have every map, boat color and kind of tile.
test "with 16 colors, no mark is hidden on any turn of a round, or in its outcome or record" {
  set_time_limit(120s)
  var player = player_in(each(0..puzzles.size))
  start = player.app.level.blank_plan().up_to(each(0, player.app.level.target()))
  plan = fastest_finish(start, 99) else panic("the carrier is stranded")
  _ = player.press(keys_for(plan))
  for keys in [home] + List.filled(plan.end().turn, right) + [enter, enter, "{enter}{esc}"] {
    expect hidden_marks(player.frame_after(keys)) == ""
  }
}

test "a pasted number is added as if typed, and waits for Enter" {
  var player = Player {}
  screen = player.press("h{paste(" 212{each("\r", "\n", "\r\n")}")}")
  expect screen.contains("Hard 212_") and screen.contains("Which number?")
  expect open_title(player.press(enter)) == "Hard 212"

  player = Player {}
  expect open_title(player.press("e1{paste("07")}{enter}")) == "Easy 107"
}

test "any other paste adds nothing, and I'm told the range until the number changes" {
  var player = Player {}
  range = "The number is from 1 to 9999."
  refused = player.press("m12{paste(each("345", "3 4", "Hard 3", "-3", "q", " ", ""))}")
  expect refused.contains("Medium 12_") and refused.contains(range)
  expect player.press("x{left}") == refused and not player.session.has_quit()
  screen = player.press(paste("34"))
  expect screen.contains("Medium 1234_") and not screen.contains(range)
  expect player.press("{paste("5")}5").contains(range)
  expect not player.press(backspace).contains(range)
}

test "a paste does nothing on the list, in a plan, at the question or in a small terminal" {
  var player = Player {}
  for keys in ["", "1b", "{esc}h2q"] {
    before = player.press(keys)
    expect player.press(paste("1")) == before
  }

  expect player.app.asks_to_quit
  screen = player.press("n")
  expect screen.contains("Hard 2_")
  _ = player.resize(79, 24)
  _ = player.press(paste("1"))
  expect player.resize(80, 24) == screen
}

fn blanks(picks: [u8]) -> Text { picks.map(pick => "{Char(" \t\r\n"[pick % 4])}").join("") }

fn expect_refused(typed: Str, pasted: Str) {
  var player = Player {}
  screen = player.press("h{typed}{paste(pasted)}")
  expect screen.contains("Hard {typed}_") and screen.contains("The number is from 1 to 9999.")
  expect not player.session.has_quit()
}

test "pasted digits are as if typed when they all fit, and are otherwise all refused" (
  digits: [Digit; 9],
  before: FewPicks,
  after: FewPicks,
) {
  set_time_limit(120s)
  all_digits = digits.map(digit => "{digit}").join("")
  for typed_size in 0..=4 {
    for pasted_size in 0..=5 {
      typed = all_digits[..typed_size]
      whole = all_digits[..typed_size + pasted_size]
      pasted = "{blanks(before)}{whole[typed_size..]}{blanks(after)}"
      if pasted_size == 0 or whole.size > 4 {
        expect_refused(typed, pasted)
      } else {
        expect screen_after("h{typed}{paste(pasted)}") == screen_after("h{whole}")
      }
    }
  }
}

test "a paste is refused for any other character, unless that's a blank at one end" {
  set_time_limit(120s)
  others = List.filled_by(128, code => Char(u8(code))).filter(other => other is not '0'..='9')
  for other in others + "²٣３é\u{a0}\u{2028}\u{feff}".char_list() {
    expect_refused("", "1{other}2")
    if other is ' ' | '\t' | '\r' | '\n' { continue }
    expect_refused("", "{other}1")
    expect_refused("", "1{other}")
  }
}

test "a paste does nothing on any other screen, whatever keys it holds" {
  (showing, cover) = (each(Showing.all), each(Cover.all))
  if showing is :number | :no_number and cover is :nothing { return }
  var player = player_at(showing, cover)
  (screen, app) = (player.press(""), copy player.app)
  for key in game_keys + ["q", ctrl_h] {
    expect player.press(paste(key)) == screen and player.app == app
    expect not player.session.has_quit()
  }
}
