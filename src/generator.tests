import crc
import ./level { Level }
import ./puzzles { puzzles }
import /test/promises { broken_promise }
import /test/stroll_model { fastest_round_fault }

test "any graded puzzle is as its grade promises, with no needless stroll" (
  grade: Grade,
  number: Number,
) {
  level = Level(generate(grade, number))
  expect level.title.lower_ascii() == "{grade.name} {number}"
  expect broken_promise(grade, level) is none
  expect fastest_round_fault(level) is none
}

fn posted_loops(puzzle: Puzzle) -> List<Text> {
  puzzle.boats.map(boat => boat.circuit.map(place => "{place else '~'}").join(""))
}

fn outline(grade: Grade, number: Number) -> Text {
  puzzle = generate(grade, number)
  mail = puzzle.mail.map(item => {
    "{if item.answers is none { "" } else { "↳" }}{item.name} {puzzle.boats[item.to].name}"
  })

  (posted_loops(puzzle) + mail).join(", ")
}

fn checksum(grade: Grade) -> u32 {
  crc.crc32(0, List.filled_by(21, at => outline(grade, 9999 - 499 * at)).join("\n"))
}

// If these change, then so have the puzzles that players have named to each other.
test checksum {
  :easy   => 975262235
  :medium => 1128665477
  :hard   => 2467550143
}

test "the first hundred of a grade are as promised, have their own loops and use all four maps" {
  set_time_limit(120s)
  grade = each(Grade.all)
  made = List.filled_by(100, at => generate(grade, at + 1))
  for puzzle in made {
    level = Level(puzzle)
    expect broken_promise(grade, level) is none
    expect fastest_round_fault(level) is none
  }

  expect Set.of(made.map(puzzle => posted_loops(puzzle).sorted())).size == 100
  expect Set.of(made.map(puzzle => puzzle.drawing)) == Set.of(puzzles.map(puzzle => puzzle.drawing))
}

test "the story is true, and fits the list" (grade: Grade, number: Number) {
  puzzle = generate(grade, number)
  chart = Chart(puzzle.drawing)
  var truths = List<Text>()
  for at, item in puzzle.mail {
    boat = puzzle.boats[item.to]
    for reply in puzzle.mail.filter(other => other.answers == at) {
      reader = puzzle.boats[reply.to].name
      truths.push("Take the {item.name} to {boat.name}, and there'll be a reply for {reader}.")
    }

    for turn, place in boat.circuit {
      landing = chart.name(place else continue)
      truths.push(
        "{boat.name} is expecting the {item.name}, and will be at the {landing} on turn {turn}."
      )
    }
  }

  expect truths.has(puzzle.story) and truths.all(story => story.size <= 76)
}
