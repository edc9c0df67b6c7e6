// The best round of each puzzle, as the list shows it.
import /src/solver { fastest_finish }
import ./keys { backspace, down, enter, esc, keys_for, keys_for_fastest, left, up }
import ./player { Player, screen_after }
import ./reading { open_title, selected_row, top_row }

test "the menu remembers the best round, and gives no credit for watching the fastest" {
  expect screen_after("1b1d{enter}{enter}s{enter}{enter}{esc}")
    .contains("✓ 2 turns over the target")
  expect screen_after("1b1w{enter}{enter}{enter}{backspace}d{enter}{enter}{enter}{esc}")
    .contains("★ A perfect round")
  expect screen_after("1{enter}{enter}s{enter}{enter}{esc}") == screen_after("")
}

test "each record is listed beside its own puzzle, and outlasts an unfinished round" {
  perfect_then_unfinished = "{esc}2b1w2{enter}{enter}{enter}x{enter}{enter}{enter}"
  menu_text = screen_after("1b1d{enter}{enter}{enter}{perfect_then_unfinished}{esc}{down}")
  expect menu_text.lines().filter(row => row.contains("deliveries"))[..3].map(row => row.trim())
    == [
      "1  First Post     2 boats, 2 deliveries    ✓ 2 turns over the target",
      "2  By Return      2 boats, 3 deliveries    ★ A perfect round",
      "► 3  Market Day     3 boats, 4 deliveries",
    ]
}

test "copying the fastest round of Easy 1 earns its star, which counts once" {
  var player = Player {}
  expect player.press("{up.repeat(3)}{enter}{enter}{enter}s").contains("Playing the fastest round")
  :playing(fastest) = copy player.app.screen else panic("it isn't playing")
  expect fastest.plan.tiles.any(tile => tile is :board(_))
  expect top_row(player.press("")).ends_with("Target: turn {fastest.plan.end().turn}")
  expect player.watch(130).contains("Mail still to deliver") and player.app.record_count() == 0

  expect player.press("{enter}{keys_for(fastest.plan)}{enter}").contains("Playing your round")
  expect player.press(enter).contains("A perfect round")
  expect open_title(player.press("{enter}{enter}{enter}n")) == "Easy 2"
    and player.app.desk.plan.tiles.is_empty()
  expect selected_row(player.press(esc)) == "Easy 2 1 perfect so far"
  expect selected_row(player.press(left)) == "Easy 1 1 perfect so far ★ A perfect round"
  expect selected_row(player.press(down)) == "Medium 1 0 perfect so far"
}

test "a late round is listed, but only a perfect one is counted" {
  var player = Player {}
  _ = player.press("{up.repeat(3)}{enter}")
  _ = player.press("{keys_for_fastest(player.app)}{enter}{enter}n")
  dawdled = player.app.level.blank_plan().up_to(player.app.level.target())
  late = fastest_finish(dawdled, 99) else panic("the carrier is stranded")
  _ = player.press("{keys_for(late)}{enter}{enter}{enter}")
  expect selected_row(player.press(esc)).starts_with("Easy 2 1 perfect so far ✓")
  expect selected_row(
    player.press("{enter}x{keys_for_fastest(player.app)}{enter}{enter}{enter}{esc}")
  ) == "Easy 2 2 perfect so far ★ A perfect round"
  expect player.press("q").contains("You'd lose 2 plans and 2 records")
}

test "leaving the playback before its end earns no record" {
  var player = Player {}
  plan = player.press("1b1w")
  _ = player.press(enter)
  expect player.watch(each(0, 60)).contains("Playing your round")
  expect player.press(esc) == plan
  expect selected_row(player.press(esc)) == "First Post 2 boats, 2 deliveries"
  expect player.press("q").contains("You'd lose 1 plan, since nothing is saved.")
}

test "of two late rounds, the sooner is the record" {
  var player = Player {}
  slow = "b{"w".repeat(9)}1ww"
  expect player.press("1{slow}").contains("All delivered on turn 15")
  for (keys, turns) in [("", 10), ("1xb1d", 2), ("1x{slow}", 2)] {
    expect selected_row(player.press("{keys}{enter}{enter}{esc}{esc}"))
      == "First Post 2 boats, 2 deliveries ✓ {turns} turns over the target"
  }
}
