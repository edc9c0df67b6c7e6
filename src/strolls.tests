import ./rules { Tile }
import ./samples { plan_of }
import ./town { Boat, Mail, Town }

// A, B and C are a turn's walk from each other, and D is two from A. Each boat gets a parcel.
fn town_with(loops: Str) -> Town {
  paths = [('A', 'B', 1), ('B', 'C', 1), ('A', 'C', 1), ('A', 'D', 2)]
  var town = Town {
    post_office: 'A',
    towpaths: Map(),
    boats: loops.words().map(posted => Boat("", posted)),
    mail: List.filled_by(loops.words().count(), to => Mail { name: "", to }),
  }

  for (from, to, turns) in paths {
    town.towpaths[(from, to)] = turns
    town.towpaths[(to, from)] = turns
  }

  town
}

fn tile_for(key: Char) -> Tile {
  if key.to_digit(10) is some(number) { return :board(number - 1) }
  if key == 'w' { :wait } else { :walk(key) }
}

// Returns the landing at each stop, once the needless strolls are gone.
fn without_strolls(loops: Str, keys: Str) -> Text {
  round = without_needless_strolls(plan_of(town_with(loops), keys.char_list().map(tile_for)))
  round.stops.map(stop => "{stop.landing}").join("")
}

test "a stroll becomes a wait for each turn that it took" {
  expect without_strolls("~~~~A", "DA") == "AAAAA"
}

test "a stroll may pass several landings, and wait on the way" {
  expect without_strolls("~~~~A", "BwCA") == "AAAAA"
}

test "of strolls that overlap, the first goes, and of those the longest" {
  expect without_strolls("~~~B", "BAB") == "AAAB"
  expect without_strolls("~~~~~B", "BACAB") == "AAAAAB"
}

test "it's no stroll if a boat is boarded, even one that stays moored" {
  expect without_strolls("~BA ~~A", "B1") == "ABA"
  expect without_strolls("AB ~~A", "1A") == "ABA"
  expect without_strolls("~BBA ~~~A", "B1A") == "ABBA"
}

test "a stroll that makes a delivery stays, unless waiting would make it too" {
  expect without_strolls("~B~ ~~A", "BA") == "ABA"
  expect without_strolls("~BA ~~A", "BA") == "AAA"
}

test "strolls go from inside one that stays, and from across its end" {
  expect without_strolls("~B~~~ ~~~~A", "BCBA") == "ABBBA"
  expect without_strolls("~~~B~ ~~~~A", "CABA") == "AAABA"
  expect without_strolls("~B~~ ~~~B", "BAB") == "ABBB"
}

test "a stroll goes if waiting out a later one makes its delivery" {
  expect without_strolls("~B~~C~ ~~~~~C", "BACBC") == "AAACCC"
}

test "a round with no tiles is left as it is" { expect without_strolls("A", "") == "A" }
