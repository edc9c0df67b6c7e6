// Opens all of the graded puzzles, and checks that each opens within a second, is as promised and
// has no needless stroll. It takes about a minute, so the gate doesn't run it:
//
//     stet build slow/every_puzzle.stet -o tmp/every_puzzle && tmp/every_puzzle
import /src/generator { generate }
import /src/grades { Grade }
import /src/level { Level }
import /test/promises { broken_promise }
import /test/stroll_model { fastest_round_fault }

fn main() {
  for grade in Grade.all {
    var slowest = 0s, total = 0s
    for number in 1..=9999 {
      start = Clock.monotonic()
      level = Level(generate(grade, number))
      elapsed = Clock.monotonic() - start
      if elapsed > 1s { panic("{level.title} took {elapsed} to open") }
      if broken_promise(grade, level) is some(fault) { panic("{level.title}: {fault}") }
      if fastest_round_fault(level) is some(fault) { panic("{level.title}: {fault}") }
      slowest = max(slowest, elapsed)
      total += elapsed
    }

    Console.print("{grade.title} is as promised. They took {total}, and the slowest {slowest}.")
  }
}
