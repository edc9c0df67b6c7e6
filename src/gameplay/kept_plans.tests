// Each puzzle keeps its own work while others are open.
import /src/rules { Tile }
import /src/verdict { Verdict }
import ./keys { down, enter, esc, home, keys_for_fastest, right }
import ./player { Player, screen_after }
import ./reading { open_title }

// Few enough to be come back to, and alike enough to be mixed up.
table Place  | keys: Str {
  first_post | "1"
  by_return  | "2"
  easy_1     | "e1{enter}"
  easy_2     | "e1{enter}{esc}{right}{enter}"
  medium_1   | "m1{enter}"
}

type Work = nothing | wait | look_ahead | clear | undo | solve
type Visits = List<(Place, Work)> where it.size <= 12

// Returns the puzzle's screen after the work, and its record.
fn Player.visit(edit self, place: Place, work: Work) -> (Text, Verdict) {
  _ = @press(place.keys)
  screen = @press(match work {
    :nothing => ""
    :wait => "w"
    :look_ahead => right
    :clear => "x"
    :undo => "u"
    :solve => "x{home}{keys_for_fastest(@app)}{enter}{enter}{enter}"
  })

  _ = @press(esc)
  (screen, @app.record(@app.puzzle))
}

test "each puzzle keeps its plan while another is open" {
  expect screen_after("1b1{esc}{down}{enter}").contains("By Return")
  expect screen_after("1b1{esc}2ww{esc}1") == screen_after("1b1")
}

test "four plans are kept while fifty other puzzles are opened" {
  set_time_limit(120s)
  var player = Player {}
  _ = player.press("e1{enter}w{esc}m1{enter}ww{esc}e2{enter}www{esc}1b")
  for number in 1..=50 {
    expect open_title(player.press("{esc}h{number}{enter}")) == "Hard {number}"
    expect player.app.desk.plan.tiles.is_empty()
  }

  expect player.press("q").contains("You'd lose 4 plans,")
  _ = player.press("n{esc}1")
  expect player.app.desk.plan.tiles == [Tile.walk('B')]
  for (keys, waits) in [("e1", 1), ("e2", 3), ("m1", 2)] {
    _ = player.press("{esc}{keys}{enter}")
    expect player.app.desk.plan.tiles == List.filled(waits, Tile.wait)
    expect player.app.desk.cursor == waits
  }

  _ = player.press("u")
  expect player.app.desk.plan.tiles == [Tile.wait]
}

test "each puzzle is just as it would be if no other had been played" (visits: Visits) {
  set_time_limit(120s)
  var rover = Player {}, stayers = Place.all.map(_ => Player {})
  for (place, work) in visits {
    expect rover.visit(place, work) == stayers[Int(place)].visit(place, work)
  }
}
