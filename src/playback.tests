import ./samples { island_town, plan_of, wander }

fn ticks_shown(plan: Plan) -> List<Int> {
  var playback = Playback(:own, plan), ticks: List<Int> = [0]
  while playback.advance() { ticks.push(playback.tick) }
  ticks
}

test "it shows each instant of the plan in order, and no more" (picks: List<u8>) {
  plan = wander(Plan(island_town()), picks)
  var ticks = ticks_shown(plan)
  ticks.dedup()
  expect ticks == List.filled_by(plan.end().turn * ticks_per_turn + 1, tick => Int(tick))
}

test "it pauses for each handover" {
  ticks = ticks_shown(plan_of(island_town(), [:wait, :board(0)]))
  expect ticks.count(tick => tick == ticks_per_turn) == 1
  expect ticks.count(tick => tick == 3 * ticks_per_turn) == 1 + 2 * beats_per_handover
}
