// What the game says to the player as they play. Titles, labels, key hints and the help page are
// with their drawing, in screen/.
import ./desk { Refusal }
import ./grades { last_number }
import ./level { Level }
import ./plan { Plan, changes_hands }
import ./playback { Whose }
import ./rules { Stop, Tile }
import ./town { Town, Turn }
import ./verdict { Verdict, is_in_reach, judge, slips_away_at, wrong_turning }

pub const ready = "Everything is delivered. Press Enter to play the round."
pub const paused = "The game is paused."
pub const number_range = "The number is from 1 to {last_number}."

pub table now_playing(whose: Whose) -> Str {
  :own     => "Playing your round"
  :fastest => "Playing the fastest round"
}

pub fn only_if_waiting(until: Turn) -> Text { "Only if you wait until turn {until}" }

pub fn replaces_plan(from: Turn) -> Text {
  "A tile placed now replaces the plan from turn {from} on."
}

// `here` is where waiting would leave the carrier.
pub fn look_ahead(here: Stop) -> Text {
  if here.is_finished() {
    "Waiting would finish the round on turn {here.turn}. Press w to wait until then."
  } else {
    "A tile placed now starts on turn {here.turn}, and adds the waits (..) before it."
  }
}

pub fn refusal(level: Level, here: Stop, tile: Tile, why: Refusal) -> Text {
  if why is :already_finished { return ready }
  if why is :waiting_finishes {
    return "No need to walk or board: waiting would finish the round on turn {here.turn}."
  }

  landing = level.chart.name(here.landing)
  match tile {
    :walk(to) if to == here.landing => "You're already at the {landing} on turn {here.turn}."
    :walk(to) => "No towpath runs straight from the {landing} to the {level.chart.name(to)}."
    :board(boat) =>
      "{level.town.boats[boat].name} isn't at the {landing} with you on turn {here.turn}."
    :wait => panic("waiting is always allowed")
  }
}

pub fn needs_room(columns: Int, rows: Int) -> Text {
  "Please make the terminal at least {columns} by {rows}, or press q to quit."
}

pub fn loss(plans: Int, records: Int) -> Text {
  require plans > 0 or records > 0

  var lost = List<Text>()
  if plans > 0 { lost.push(plans.with_noun("plan", "plans")) }
  if records > 0 { lost.push(records.with_noun("record", "records")) }
  "You'd lose {lost.join(" and ")}, since nothing is saved."
}

// Tells what happens at this stop of a round that's playing.
pub fn commentary(level: Level, plan: Plan, at: Size) -> Text {
  // It tells of a delivery just when there is one, and of just the mail that changes hands there.
  claim if any item in 0..plan.town.mail.size { changes_hands(plan, at, item) } {
    result == handovers(plan.town.value, plan.handed_over_at(at))
  } else {
    handovers never called
  }

  handed_over = plan.handed_over_at(at)
  if not handed_over.is_empty() { return handovers(plan.town.value, handed_over) }
  here = level.chart.name(plan.stops[at].landing)
  tile = plan.tiles.get(at) else return "The plan ends at the {here}."
  there = level.chart.name(plan.stops[at + 1].landing)
  match tile {
    :wait => "You wait at the {here}."
    :walk(_) => "You take the towpath to the {there}."
    :board(boat) if there == here => "You have tea aboard {plan.town.boats[boat].name}."
    :board(boat) => "You ride {plan.town.boats[boat].name} to the {there}."
  }
}

// A reply that's delivered as soon as it's collected is named once, as delivered.
fn handovers(town: Town, items: [Size]) -> Text {
  var kept = List<Size>()
  for at, mail in town.mail {
    if mail.answers is some(original) and items.has(original) and not items.has(at) {
      kept.push(at)
    }
  }

  if items is [item] and kept.size <= 1 {
    given = "{town.mail[item].name} delivered to {addressee(town, item)}"
    reply = kept.first() else return "{given}."
    return "{given}, who hands you a reply for {addressee(town, reply)}: {town.mail[reply].name}."
  }

  delivered = "Delivered: {names(town, items)}."
  if kept.is_empty() { delivered } else { "{delivered} Collected: {names(town, kept)}." }
}

fn addressee(town: Town, item: Size) -> Str { town.boats[town.mail[item].to].name }

fn names(town: Town, items: [Size]) -> Text { items.map(item => town.mail[item].name).join(", ") }

pub fn headline(verdict: Verdict) -> Text {
  match verdict {
    :unfinished => "Mail still to deliver"
    :on_target => "A perfect round"
    :late(turns) => "{turns.with_noun("turn", "turns")} over the target"
  }
}

const unbeatable = "Nobody could have done it sooner."
const still_in_reach = "So far, so good: you can still meet the target."

fn slipped_away(level: Level, stop: Stop) -> Text {
  "The target slipped away on turn {stop.turn}, at the {level.chart.name(stop.landing)}."
}

pub fn review(level: Level, plan: Plan) -> Text {
  proved require identical(plan.town, level.town)
  claim if judge(level, plan) is :on_target {
    result == unbeatable
  } else if is_in_reach(level, plan, plan.tiles.size) {
    result == still_in_reach
  } else {
    any at, stop in plan.stops {
      slips_away_at(level, plan, at) and result == slipped_away(level, stop)
    }
  }

  if wrong_turning(level, plan) is some(stop) { return slipped_away(level, stop) }
  if plan.is_finished() { unbeatable } else { still_in_reach }
}
