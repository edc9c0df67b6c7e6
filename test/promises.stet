// What a graded puzzle has to be, in the owner's numbers and with none of the generator's code. The
// tests try it on a sample, and slow/every_puzzle.stet on them all.
import /src/chart { Chart }
import /src/grades { Grade }
import /src/level { Level }
import /src/rules { Stop, Tile, choices, first_stop, step }
import /src/town { Boat, Landing, Town }

// Boats, deliveries, fewest replies, and the earliest and latest targets.
table promised(grade: Grade) -> (Int, Int, Int, Int, Int) {
  :easy   => (2, 3, 1, 6, 10)
  :medium => (3, 4, 1, 11, 15)
  :hard   => (4, 6, 2, 16, 22)
}

pub fn broken_promise(grade: Grade, level: Level) -> Text? {
  (boats, deliveries, replies, earliest, latest) = promised(grade)
  town = level.town.value
  if town.boats.size != boats or town.mail.size != deliveries { return "it's the wrong size" }
  if town.mail.count(item => item.answers is not none) < replies { return "too few replies" }
  if not (earliest <= level.target() <= latest) { return "the target is out of range" }
  for at, boat in town.boats {
    if not (4 <= boat.circuit.size <= 10) { return "a loop is the wrong length" }
    if landings_of(boat).size < 2 { return "a boat has only one landing" }
    if top_speed(level.chart, boat) > 8.0 { return "a boat is too fast" }
    if town.mail.all(item => item.to != at) { return "a boat gets no mail" }
  }

  for at, item in town.mail {
    original = item.answers else continue
    if original != at - 1 { return "a reply isn't under what it answers" }
    if town.mail[original].to == item.to { return "a reply goes to its writer" }
  }

  names = town.boats.map(boat => boat.name) + town.mail.map(item => item.name)
  if Set.of(names).size < names.size { return "a name is repeated" }
  if not level.best.handed_over_at(0).is_empty() { return "mail is delivered on turn 0" }
  if is_walkable(town, level.target()) { return "the target can be met on foot" }
  if not reaches_every_boat(town) { return "the carrier can be stranded" }
  none
}

fn landings_of(boat: Boat) -> Set<Landing> { Set.of(boat.circuit.filter_map(place => place)) }

// In squares a turn.
pub fn top_speed(chart: Chart, boat: Boat) -> F64 {
  var speed = 0.0
  for turn, place in boat.circuit {
    from = place else continue
    next = boat.next_call(turn)
    speed = max(speed, F64(chart.waterway(from, next.landing).size - 1) / F64(next.turn - turn))
  }

  speed
}

fn is_walkable(town: Town, target: Int) -> Bool {
  var stops = Set.of([first_stop(town)])
  while not stops.is_empty() {
    if stops.any(stop => stop.is_finished()) { return true }
    stops = Set.of(stops.keys().flat_map(stop => on_foot_from(town, stop)))
    stops.retain(stop => stop.turn <= target)
  }

  false
}

fn on_foot_from(town: Town, stop: Stop) -> List<Stop> {
  tiles = choices(town, stop).filter(tile => tile is :wait | :walk(_))
  tiles.filter_map(tile => step(town, stop, tile))
}

// Boats come round again, so given time the carrier can ride any that calls where they are. Then
// they can't be stranded if, from wherever they can get to, they can still get to every boat.
fn reaches_every_boat(town: Town) -> Bool {
  within_reach(town, town.post_office).all(landing => {
    landings = within_reach(town, landing)
    town.boats.all(boat => landings.has_any(landings_of(boat)))
  })
}

fn within_reach(town: Town, start: Landing) -> Set<Landing> {
  var found = Set.of([start]), known = 0
  while found.size > known {
    known = found.size
    for (from, to), _ in town.towpaths {
      if found.has(from) { found.add(to) }
    }

    for boat in town.boats {
      if found.has_any(landings_of(boat)) { found.add_all(landings_of(boat)) }
    }
  }

  found
}
