import ./catalog { Position }
import ./puzzles { puzzles }
import /test/promises { top_speed }

test "the fastest boat in the nine puzzles does 8 squares a turn" {
  speeds = puzzles.flat_map(puzzle => {
    chart = Chart(puzzle.drawing)
    puzzle.boats.map(boat => top_speed(chart, boat))
  })

  expect speeds.has(8.0) and speeds.all(speed => speed <= 8.0)
}

test "a loop takes 4 to 10 turns, calls at two landings or more, and is no faster" (
  seed: u64,
  puzzle: Position,
) {
  var rng = random.new(seed)
  chart = Chart(puzzles[puzzle].drawing)
  for boat in draft_boats(edit rng, chart, 4) {
    expect 4 <= boat.circuit.size <= 10 and top_speed(chart, boat) <= 8.0
    expect chart.landings.count((landing, _) => boat.circuit.has(landing)) >= 2
  }
}

test "every boat gets mail, and each reply goes on to another boat" (seed: u64) {
  var rng = random.new(seed)
  mail = draft_mail(edit rng, 4, deliveries: 6, fewest_replies: 2)
  expect mail.size == 6 and mail.count(item => item.answers is none) <= 4
  expect Set.of(mail.map(item => Int(item.to))) == Set.of([0, 1, 2, 3])
  for at, item in mail {
    if item.answers is some(original) { expect original == at - 1 and item.to != mail[original].to }
  }
}

test "the names fit the screen, and none is part of another" {
  mail_names = threads.flat_map(thread => thread)
  expect boat_names.all(name => name.size <= 8) and mail_names.all(name => name.size <= 7)
  names = boat_names + mail_names
  for name in names { expect names.filter(other => other.contains(name)) == [name] }
}
