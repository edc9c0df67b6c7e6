// Tries every position of every puzzle, to see that the round can still be finished from it.
//
// A position is a stop whose turn is counted from when all the boats last began a lap together.
// rules.repeats_each_period proves that this loses nothing, so it covers plans of any length.
import ./generator { generate }
import ./grades { Grade }
import ./level { Level }
import ./puzzles { puzzles }
import ./rules { Stop, choices, first_stop, step }
import ./samples { island_town, period_of }
import ./town { Town }

// Returns each position that a plan can get to, with those that are one tile before it.
fn positions(town: Town) -> Map<Stop, List<Stop>> {
  period = period_of(town)
  var sources = Map.of_pairs([(first_stop(town), List<Stop>())]), waiting = sources.keys()
  while waiting.pop() is some(from) {
    if from.is_finished() { continue }
    for tile in choices(town, from) {
      var to = step(town, from, tile) else panic("a choice was refused")
      to.turn %= period
      if not sources.has(to) { waiting.push(to) }
      sources.get_or_insert(to, []).push(from)
    }
  }

  sources
}

// Works back from the finishes, and returns the positions that lead to none of them.
fn dead_ends(town: Town) -> List<Stop> {
  var left = positions(town), waiting = left.keys().filter(stop => stop.is_finished())
  while waiting.pop() is some(stop) {
    if left.swap_remove(stop) is some(sources) { waiting.append(sources) }
  }

  left.keys()
}

test "the round can be finished from every position of every puzzle" {
  set_time_limit(120s)
  town = Level(puzzles[each(0..puzzles.size)]).town.value
  expect town.boats.all(boat => period_of(town) % boat.circuit.size == 0)
  expect dead_ends(town).first() is none
}

test "the round can be finished from every position of a puzzle of each grade on each map" {
  set_time_limit(120s)
  town = Level(generate(each(Grade.all), each(1..=4))).town.value
  expect dead_ends(town).first() is none
}

test "the search finds the dead end that a one-way towpath would make" {
  var town = island_town()
  expect dead_ends(town).is_empty()

  town.towpaths[('B', 'Z')] = 1
  stranded = dead_ends(town)
  expect stranded.all(stop => stop.landing == 'Z')
  expect Set.of(stranded.map(stop => stop.turn)).size == 15  // The laps take 5 turns and 3.
}
