import ./puzzles { puzzles }

test "a handover names the reply that's collected" {
  level = Level(puzzles[1])
  expect handovers(level.best.town.value, [0])
    == "Chess set delivered to Otter, who hands you a reply for Heron: Pawn to e4."
  expect handovers(level.best.town.value, [1, 2]) == "Delivered: Pawn to e4, I resign."
}

test "every story and handover fits on a row" {
  level = Level(puzzles[each(0..puzzles.size)])
  town = level.best.town.value
  expect level.story.char_count() <= 76  // The menu indents it.
  expect handovers(town, List.filled_by(town.mail.size, item => item)).size <= 80
  for item in 0..town.mail.size { expect handovers(town, [item]).size <= 80 }
}
