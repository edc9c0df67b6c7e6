import ./samples { island_town, plan_of }

test "riding one customer's boat catches another" {
  plan = plan_of(island_town(), [:wait, :board(0)])
  expect plan.is_finished() and plan.end().landing == 'C' and plan.end().turn == 3
}

test "a tile that can't be played isn't placed" {
  expect Plan(island_town()).followed_by(:board(0)) is none
}

test "taking tiles back takes their deliveries back" {
  plan = plan_of(island_town(), [:wait, :board(0)]).first_tiles(1)
  expect plan.end() == Stop { landing: 'A', turn: 1, delivered: [false, false] }
}

test "a turn belongs to the last stop that isn't after it" {
  plan = plan_of(island_town(), [:wait, :board(0)])
  expect [0, 1, 2, 3, 99].map(turn => plan.last_stop_index(turn)) == [0, 1, 1, 2, 2]
}

test "mail is handed over at one stop, which may be the first" {
  plan = plan_of(Town { ..island_town(), post_office: 'C' }, [:wait, :wait, :wait, :wait])
  expect [0, 1, 2, 3, 4].map(at => "{plan.handed_over_at(at)}") == ["[0]", "[]", "[]", "[1]", "[]"]
}
