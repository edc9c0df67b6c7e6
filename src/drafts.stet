// Makes up boats and mail at random, without asking whether they make a good puzzle.
//
// Players know puzzles by their numbers, and any change to these lists or draws changes them all.
import random { Rng }
import ./chart { Chart }
import ./town { Boat, Mail }

// The speed of the fastest boat in the nine puzzles.
const squares_sailed_per_turn = 8

const shortest_loop = 4
const longest_loop = 10

const boat_names: List<Text> = [
  "Avocet", "Barnacle", "Bittern", "Bramble", "Clover", "Coot", "Curlew", "Dabchick", "Drifter",
  "Duchess", "Gudgeon", "Halcyon", "Heron", "Juniper", "Kettle", "Lily", "Mabel", "Magpie",
  "Marigold", "Minnow", "Moorhen", "Otter", "Pippin", "Swift", "Teasel", "Tuppence", "Willow",
  "Wren",
]

// A parcel, and the replies that may follow from it. With no more than seven letters in a name, the
// playback can tell of six on one row.
const threads: List<List<Text>> = [
  ["Plums", "Jam", "Scones", "Recipe"],
  ["Wool", "Yarn", "Scarf", "Mittens"],
  ["Secret", "Rumor", "Scandal", "Apology"],
  ["Wheat", "Flour", "Loaf", "Crumbs"],
  ["Bill", "Excuses", "Summons", "Payment"],
  ["Riddle", "Guess", "Hint", "Answer"],
  ["Bulbs", "Tulips", "Vase", "Glue"],
  ["Bait", "Trout", "Chowder", "Ladle"],
  ["Paints", "Sketch", "Frame", "Nails"],
  ["Fiddle", "Ballad", "Review", "Retort"],
  ["Apples", "Cider", "Empties", "Refund"],
  ["Ink", "Sonnet", "Roses", "Locket"],
  ["Milk", "Cheese", "Pickles", "Jars"],
  ["Beeswax", "Candles", "Lantern", "Matches"],
  ["Clay", "Teapot", "Cups", "Saucers"],
  ["Eggs", "Cake", "Thanks", "Card"],
]

pub fn draft_boats(edit rng: Rng, chart: Chart, count: Size) -> List<Boat> {
  rng.sample(boat_names, count).map(name => Boat(name, posted_loop(edit rng, chart)))
}

// It calls at two to four landings, sails flat out between them, and may stay a turn at each.
fn posted_loop(edit rng: Rng, chart: Chart) -> Text {
  call_count = 2 + rng.below(3)
  loop {
    calls = rng.sample(chart.landings.keys(), call_count)
    var posted = ""
    for at, landing in calls {
      squares = chart.waterway(landing, calls[(at + 1) % calls.size]).size - 1
      posted += "{landing}".repeat(if rng.below(4) == 0 { 2 } else { 1 })
      posted += "~".repeat(squares.ceil_div(squares_sailed_per_turn) - 1)
    }

    if shortest_loop <= posted.size <= longest_loop {
      start = rng.below(posted.size)
      return posted[start..] + posted[..start]
    }
  }
}

// Each reply answers the item just above it.
pub fn draft_mail(
  edit rng: Rng,
  boats: Size,
  deliveries: Size,
  fewest_replies: Size,
) -> List<Mail> {
  loop {
    var mail = List<Mail>()
    for thread in rng.sample(threads, deliveries) {
      for at, name in thread {
        if mail.size == deliveries or (at > 0 and rng.below(2) == 0) { break }
        answers: Size? = if at > 0 { mail.size - 1 } else { none }
        mail.push(Mail { name, to: rng.below(boats), answers })
      }
    }

    replies = mail.count(item => item.answers is not none)
    if replies >= fewest_replies and is_well_addressed(mail, boats) { return mail }
  }
}

// Every boat gets mail, and no reply goes to the boat that wrote it.
fn is_well_addressed(mail: [Mail], boats: Size) -> Bool {
  for boat in 0..boats {
    if not mail.any(item => item.to == boat) { return false }
  }

  not mail.any(item => item.answers is some(original) and mail[original].to == item.to)
}
