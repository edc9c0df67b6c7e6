// Makes the puzzle for a grade and a number, by drafting until one is good enough.
//
// Players know puzzles by their numbers, so a change to what's accepted here changes their puzzles.
import random { Rng }
import ./chart { Chart }
import ./drafts { draft_boats, draft_mail }
import ./grades { Grade, Number, puzzle_title, target_range }
import ./level { Level, is_level_of, town_of }
import ./on_foot { can_finish_on_foot, needs_a_ride }
import ./plan { Plan }
import ./puzzles { Puzzle, drawings }
import ./rules { Stop, choices }
import ./solver { fastest_finish }
import ./town { Town }

// What there's room for beside the map, under the fullest mailbag.
const most_tiles_offered = 5

// Its target is in the grade's range and can't be met on foot, and nothing is delivered on turn 0.
spec fn is_of_grade(grade: Grade, level: Level) -> Bool {
  target_range(grade).0 <= level.target() <= target_range(grade).1
    and needs_a_ride(level.town.value, level.target())
    and not level.best.stops[0].delivered.has(true)
}

pub fn generate(grade: Grade, number: Number) -> Puzzle uses nothing {
  claim every level: Level {
    if is_level_of(result, level) { is_of_grade(grade, level) }
  }

  // Two numbers could draw the same puzzle. With these seeds, the tests show that 1 to 100 don't.
  var rng = random.stream(number, Int(grade))
  drawing = drawings[(number - 1) % drawings.size]
  chart = Chart(drawing)
  loop {
    boats = draft_boats(edit rng, chart, grade.boats)
    mail = draft_mail(edit rng, grade.boats, grade.deliveries, grade.fewest_replies)
    town = town_of(chart, boats, mail)
    if has_room_for_tiles(chart, town) and plays_to_grade(grade, town) {
      story = draft_story(edit rng, chart, town)
      return Puzzle { title: puzzle_title(grade, number), story, drawing, boats, mail }
    }
  }
}

fn plays_to_grade(grade: Grade, town: Town) -> Bool {
  claim every level: Level {
    if result and identical(level.town.value, town) { is_of_grade(grade, level) }
  }

  (earliest, latest) = target_range(grade)
  blank = Plan(town)
  proof solver.every_plan_starts_blank(blank)
  if blank.end().delivered.has(true) { return false }
  best = fastest_finish(blank, latest) else return false
  best.end().turn >= earliest and not can_finish_on_foot(town, best.end().turn)
}

fn has_room_for_tiles(chart: Chart, town: Town) -> Bool {
  var period = 1
  for boat in town.boats { period *= boat.circuit.size / period.gcd(boat.circuit.size) }
  for turn in 0..period {
    for landing, _ in chart.landings {
      tiles = choices(town, Stop { landing, turn, delivered: [] })
      if tiles.size > most_tiles_offered { return false }
    }
  }

  true
}

// Tells of one item of the mail.
fn draft_story(edit rng: Rng, chart: Chart, town: Town) -> Text {
  item = town.mail[rng.below(town.mail.size)]
  boat = town.boats[item.to]
  if item.answers is some(answered) {
    original = town.mail[answered]
    writer = town.boats[original.to]
    return "Take the {original.name} to {writer.name}, and there'll be a reply for {boat.name}."
  }

  call = boat.next_call(0)
  landing = chart.name(call.landing)
  "{boat.name} is expecting the {item.name}, and will be at the {landing} on turn {call.turn}."
}
