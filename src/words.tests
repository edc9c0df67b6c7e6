import ./catalog { Position }
import ./puzzles { puzzles }
import ./samples { delivery_turns, plan_of, wander }

test "a handover names the reply that's collected" {
  level = Level(puzzles[1])
  expect handovers(level.town.value, [0])
    == "Chess set delivered to Otter, who hands you a reply for Heron: Pawn to e4."
  expect handovers(level.town.value, [1, 2]) == "Delivered: Pawn to e4, I resign."
}

test "every story and handover fits on a row" {
  level = Level(puzzles[each(0..puzzles.size)])
  town = level.town.value
  expect level.story.char_count() <= 76  // The menu indents it.
  expect handovers(town, List.filled_by(town.mail.size, item => item)).size <= 80
  for item in 0..town.mail.size { expect handovers(town, [item]).size <= 80 }
}

// Cuts a row of commentary where it turns from what leaves the bag to what goes into it.
fn given_and_collected(told: Str) -> (Str, Str) {
  turning = if told.starts_with("Delivered: ") {
    " Collected: "
  } else {
    ", who hands you a reply for "
  }

  (given, collected) = told.cut_text(turning)
  (given, collected else "")
}

test "whatever is handed over together, one row names it and its replies, and no other mail" {
  level = Level(puzzles[each(0..puzzles.size)])
  town = level.town.value
  all_items: List<Size> = List.filled_by(town.mail.size, item => item)
  for subset in 1..(1 << town.mail.size) {
    items = all_items.filter(item => ((subset >> item) & 1) == 1)
    told = handovers(town, items)
    expect told.char_count() <= 80

    (given, collected) = given_and_collected(told)
    for item, mail in town.mail {
      is_handed_back = mail.answers is some(original) and items.has(original)
      expect given.contains(mail.name) == items.has(item)
      expect collected.contains(mail.name) == (is_handed_back and not items.has(item))
    }
  }
}

test "the commentary names mail just when it reaches its boat, or goes into the bag" (
  puzzle: Position,
  picks: [u8; 40],
) {
  level = Level(puzzles[puzzle])
  plan = wander(level.blank_plan(), picks)
  deliveries = delivery_turns(plan)
  for at, stop in plan.stops {
    told = commentary(level, plan, at)
    (given, collected) = given_and_collected(told)
    expect given.lower_ascii().contains("delivered") == deliveries.has(Int(stop.turn))

    var replies = List<Text>()
    for item, mail in plan.town.mail {
      boat = plan.town.boats[mail.to].name
      is_named = given.starts_with("{mail.name} delivered to {boat}")
        or (given.starts_with("Delivered: ") and given.contains(mail.name))
      expect is_named == (deliveries[item] == stop.turn)
      if mail.answers is some(original) and deliveries[original] == stop.turn and not is_named {
        replies.push(
          if given.starts_with("Delivered: ") { mail.name } else { "{boat}: {mail.name}" }
        )
      }
    }

    expect collected == if replies.is_empty() { "" } else { "{replies.join(", ")}." }
  }
}

test "with nothing to hand over, the commentary tells of the next tile" {
  level = Level(puzzles[0])
  plan = plan_of(level.town.value, [:walk('B'), :board(0), :board(0), :board(0), :wait])
  expect List.filled_by(plan.stops.size, at => commentary(level, plan, at)) == [
    "You take the towpath to the Bakery.",
    "Seeds delivered to Heron.",
    "You ride Heron to the Elms.",
    "You have tea aboard Heron.",
    "You wait at the Elms.",
    "The plan ends at the Elms.",
  ]
}

fn first_post_review(tiles: [Tile]) -> Text {
  level = Level(puzzles[0])
  review(level, plan_of(level.town.value, tiles))
}

test first_post_review {
  []                              => "So far, so good: you can still meet the target."
  [:walk('B'), :board(0)]         => "So far, so good: you can still meet the target."
  [:walk('B'), :board(0), :wait]  => "Nobody could have done it sooner."
  [:wait]                         => "The target slipped away on turn 0, at the Abbey."
  [:walk('B'), :walk('A'), :wait] => "The target slipped away on turn 2, at the Bakery."
}
