import /src/samples { island_town, plan_of }

fn rows(tiles: [Tile], cursor: Turn) -> List<Text> {
  draw(plan_of(island_town(), tiles), cursor).text().lines().map(line => "{line}")
}

test "the plan lines up with the loops, and deliveries are checked off" {
  shown = rows([:wait, :board(0)], 3)
  expect shown[0].starts_with("Turn 3      0  1  2  3  4  5")
  expect shown[1].starts_with("1 Heron    │B  A  ~  C✓ ~ │B")
  expect shown[2].starts_with("2 Otter    │C  ~  D │C✓ ~  D")
  expect shown[3].starts_with("@ Plan      AzzAon 1►C")
}

test "it scrolls to keep some turns in view past the cursor" {
  shown = rows([:walk('B'), :wait], 15)
  expect shown[0].starts_with("Turn 15     1  2  3") and shown[0].contains("22 23")
  expect shown[3].starts_with("@ Plan     alk»BzzB")
}
