const drawing = """
  abbey ~~  bank
  A ....==........B
  ~~~~~~~~~~~~~~~~~~
    C cove
  """

test "landings are named by the words beside them" {
  chart = Chart(drawing)
  expect chart.landings.keys().map(landing => chart.name(landing)) == ["Abbey", "Bank", "Cove"]
}

test "a towpath crosses a bridge, but not open water" {
  turns = Chart(drawing).walking_turns()
  expect turns.size == 2 and turns[('A', 'B')] == 2 and turns[('B', 'A')] == 2
}

test "a waterway runs from berth to berth" {
  expect Chart(drawing).waterway('A', 'C') == [Square { x: 0, y: 2 }, Square { x: 1, y: 2 }]
  expect Chart(drawing).waterway('A', 'A') == [Square { x: 0, y: 2 }]
}

test "a second boat moors beside the first" {
  berth = Square { x: 0, y: 2 }
  expect Chart(drawing).free_water_near(berth, [berth]) == Square { x: 1, y: 2 }
}
