// One puzzle, with the target that the player's round is compared with.
import ./chart { Chart }
import ./plan { Plan }
import ./puzzles { Puzzle }
import ./solver { fastest_finish }
import ./strolls { without_needless_strolls }
import ./town { Boat, Mail, Town, Turn }

// A puzzle that takes longer than this is a mistake in its design, which the tests would show.
const longest_target = 60

pub type Level {
  pub readonly title: Text,
  pub readonly story: Text,
  pub readonly chart: Chart,
  pub readonly town: Frozen<Town>,
  pub readonly best: Plan,
}
  claim identical(@best.town, @town)
  // The best round delivers everything, and no round of the town finishes sooner.
  claim @best.is_finished()
  claim every other: Plan {
    if identical(other.town, @town) and other.is_finished() { other.end().turn >= @best.end().turn }
  }

// The town has the puzzle's boats and mail, and the towpaths that are on its map.
pub spec fn is_town_of(puzzle: Puzzle, town: Town) -> Bool {
  town.post_office == 'A'
    and town.boats == puzzle.boats
    and town.mail == puzzle.mail
    and identical(town.towpaths, Chart(puzzle.drawing).walking_turns())
}

pub spec fn is_level_of(puzzle: Puzzle, level: Level) -> Bool {
  level.title == puzzle.title
    and level.story == puzzle.story
    and identical(level.chart, Chart(puzzle.drawing))
    and is_town_of(puzzle, level.town.value)
}

pub fn town_of(chart: Chart, take boats: List<Boat>, take mail: List<Mail>) -> Town {
  Town { post_office: 'A', towpaths: chart.walking_turns(), boats, mail }
}

pub fn Level.new(puzzle: Puzzle) -> Level {
  claim is_level_of(puzzle, result)

  chart = Chart(puzzle.drawing)
  blank = Plan(town_of(chart, puzzle.boats, puzzle.mail))
  best = fastest_finish(blank, longest_target) else panic("{puzzle.title} can't be finished")
  proof solver.every_plan_starts_blank(blank)
  Level {
    title: puzzle.title,
    story: puzzle.story,
    chart,
    town: blank.town,
    best: without_needless_strolls(best),
  }
}

pub fn Level.target(self) -> Turn {
  claim result == @best.stops[@best.stops.size - 1].turn

  @best.end().turn
}

pub fn Level.blank_plan(self) -> Plan {
  claim identical(result.town, @town) and result.tiles.is_empty()

  @best.first_tiles(0)
}
