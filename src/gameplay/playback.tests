// Watching my own round, or the fastest.
import /src/samples { delivery_turns }
import /src/scene { ticks_per_turn }
import /src/screen/timetable
import /src/words
import ./keys { backspace, enter, esc }
import ./player { Player, screen_after }
import ./reading { top_row }

test "the round plays out as it was planned" {
  var player = Player {}
  expect player.press("1b1w{enter}").contains("You take the towpath to the Bakery.")
  expect player.watch(16).contains("Seeds delivered to Heron.")
  expect player.watch(24).contains("~1@")
  expect player.watch(8).contains("You wait at the Chapel.")
  expect player.watch(8).contains("2 of 2 delivered")
  expect player.watch(17).contains("A perfect round")
}

test "every frame of a round that isn't the fastest shows the player's own plan" {
  set_time_limit(120s)
  var player = Player {}
  var screen = player.press(each("1b1d{enter}", "3b32ww{enter}"))
  (level, plan) = (copy player.app.level, copy player.app.desk.plan)
  deliveries = delivery_turns(plan)
  expect plan.tiles != level.best.tiles and player.app.screen is :playing(_)
  while player.app.screen is :playing(playback) {
    turn = playback.tick / ticks_per_turn
    at = plan.stops.count(stop => stop.turn <= turn) - 1
    delivered = deliveries.count(delivery => delivery is some(made) and made <= turn)
    expect screen.contains("{delivered} of {deliveries.size} delivered")
    expect screen.contains(words.commentary(level, plan, at))
    for row in timetable.draw(plan, turn, level.target(), waits_until: none).text().lines() {
      expect screen.contains(row)
    }

    if plan.tiles.get(at) is some(:board(boat)) {
      has_left = playback.tick > plan.stops[at].turn * ticks_per_turn
      expect screen.contains("{boat + 1}@") == has_left
    }

    screen = player.watch(1)
  }
}

test "every frame of a playback says whose round it is, even if my tiles are the fastest" {
  (keys, banner) =
    each((enter, "Playing your round"), ("{enter}{enter}s", "Playing the fastest round"))
  var player = Player {}
  var screen = player.press("1b1w{keys}")
  expect player.app.desk.plan.tiles == player.app.level.best.tiles
  expect player.app.screen is :playing(_)
  while player.app.screen is :playing(_) {
    expect top_row(screen) == "First Post {banner} Target: turn 5"
    screen = player.watch(1)
  }

  expect not screen.contains("Playing")
}

test "the playback tells of the replies to several deliveries at one stop" {
  var player = Player {}
  _ = player.press("9ww1ww4ww")
  plan = player.app.desk.plan
  expect words.commentary(player.app.level, plan, plan.tiles.size)
    == "Delivered: Ring, Cake. Collected: Proposal, Top slice."
}

test "keys don't change the plan while it plays" {
  expect screen_after("1b{enter}1wxu{backspace}{esc}") == screen_after("1b")
}

test "watching the fastest round leaves the player's own alone" {
  var player = Player {}
  before = player.press("1w{enter}{enter}")
  expect player.press("s").contains("A »»» B 1─► C__C")
  expect player.watch(80) == before
  expect player.press(enter) == screen_after("1w")
}
