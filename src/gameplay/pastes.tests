// A paste adds to a number, and does nothing anywhere else.
import /src/number_entry { Digit }
import /src/samples { FewPicks }
import ./keys { backspace, ctrl_h, enter, esc, game_keys, left, paste }
import ./player { Cover, Player, Showing, player_at, screen_after }
import ./reading { open_title }

fn blanks(picks: [u8]) -> Text { picks.map(pick => "{Char(" \t\r\n"[pick % 4])}").join("") }

fn expect_refused(typed: Str, pasted: Str) {
  var player = Player {}
  screen = player.press("h{typed}{paste(pasted)}")
  expect screen.contains("Hard {typed}_") and screen.contains("The number is from 1 to 9999.")
  expect not player.session.has_quit()
}

test "a pasted number is added as if typed, and waits for Enter" {
  var player = Player {}
  screen = player.press("h{paste(" 212{each("\r", "\n", "\r\n")}")}")
  expect screen.contains("Hard 212_") and screen.contains("Which number?")
  expect open_title(player.press(enter)) == "Hard 212"

  player = Player {}
  expect open_title(player.press("e1{paste("07")}{enter}")) == "Easy 107"
}

test "any other paste adds nothing, and I'm told the range until the number changes" {
  var player = Player {}
  range = "The number is from 1 to 9999."
  refused = player.press("m12{paste(each("345", "3 4", "Hard 3", "-3", "q", " ", ""))}")
  expect refused.contains("Medium 12_") and refused.contains(range)
  expect player.press("x{left}") == refused and not player.session.has_quit()
  screen = player.press(paste("34"))
  expect screen.contains("Medium 1234_") and not screen.contains(range)
  expect player.press("{paste("5")}5").contains(range)
  expect not player.press(backspace).contains(range)
}

test "pasted digits are as if typed when they all fit, and are otherwise all refused" (
  digits: [Digit; 9],
  before: FewPicks,
  after: FewPicks,
) {
  set_time_limit(120s)
  all_digits = digits.map(digit => "{digit}").join("")
  for typed_size in 0..=4 {
    for pasted_size in 0..=5 {
      typed = all_digits[..typed_size]
      whole = all_digits[..typed_size + pasted_size]
      pasted = "{blanks(before)}{whole[typed_size..]}{blanks(after)}"
      if pasted_size == 0 or whole.size > 4 {
        expect_refused(typed, pasted)
      } else {
        expect screen_after("h{typed}{paste(pasted)}") == screen_after("h{whole}")
      }
    }
  }
}

test "a paste is refused for any other character, unless that's a blank at one end" {
  set_time_limit(120s)
  others = List.filled_by(128, code => Char(u8(code))).filter(other => other is not '0'..='9')
  for other in others + "²٣３é\u{a0}\u{2028}\u{feff}".char_list() {
    expect_refused("", "1{other}2")
    if other is ' ' | '\t' | '\r' | '\n' { continue }
    expect_refused("", "{other}1")
    expect_refused("", "1{other}")
  }
}

test "a paste does nothing on the list, in a plan, at the question or in a small terminal" {
  var player = Player {}
  for keys in ["", "1b", "{esc}h2q"] {
    before = player.press(keys)
    expect player.press(paste("1")) == before
  }

  expect player.app.asks_to_quit
  screen = player.press("n")
  expect screen.contains("Hard 2_")
  _ = player.resize(79, 24)
  _ = player.press(paste("1"))
  expect player.resize(80, 24) == screen
}

test "a paste does nothing on any other screen, whatever keys it holds" {
  (showing, cover) = (each(Showing.all), each(Cover.all))
  if showing is :number | :no_number and cover is :nothing { return }
  var player = player_at(showing, cover)
  (screen, app) = (player.press(""), copy player.app)
  for key in game_keys + ["q", ctrl_h] {
    expect player.press(paste(key)) == screen and player.app == app
    expect not player.session.has_quit()
  }
}
