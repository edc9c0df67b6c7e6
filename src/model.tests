// Checks the solver and the rules against a plain model, written from the spec's words. The model
// has no tiles or stops, and calls nothing of theirs.
import random
import ./on_foot { can_finish_on_foot }
import ./plan { Plan }
import ./samples { wander }
import ./solver { fastest_finish }
import ./strolls { without_needless_strolls }
import ./town { Boat, Mail, Town }
import /test/stroll_model { stroll_fault }

const last_turn = 9

data Sketch { loops: List<Text>, paths: List<(Char, Char, Int)>, mail: List<Mail> }

fn random_sketch(seed: u64) -> Sketch {
  var rng = random.new(seed), sketch = Sketch { loops: [], paths: [], mail: [] }
  for _ in 0..3 {
    var posted = "{Char("ABCD"[rng.below(4)])}"
    for _ in 0..rng.below(5) { posted.push_char(Char("ABCD~~"[rng.below(6)])) }
    sketch.loops.push(if rng.below(3) == 0 { "~{posted}" } else { posted })
  }

  for (from, to) in [('A', 'B'), ('B', 'C'), ('A', 'D')] {
    turns = rng.below(4)
    if turns > 0 { sketch.paths.extend([(from, to, turns), (to, from, turns)]) }
  }

  for at in 0..=rng.below(4) {
    answers: Size? = if at > 0 and rng.below(2) == 0 { rng.below(at) } else { none }
    sketch.mail.push(Mail { name: "", to: rng.below(3), answers })
  }

  sketch
}

fn Sketch.mark(self, boat: Int, turn: Int) -> Char { Char(@loops[boat][turn % @loops[boat].size]) }

// Tries everything, and returns the turn on which the bag can first be empty.
fn Sketch.earliest(self, here: Char, turn: Int, take bag: List<Int>, may_ride: Bool) -> Int? {
  if turn > last_turn { return none }
  while bag.find_where(item => @mark(@mail[item].to, turn) == here) is some(at) {
    given = bag.remove(at)
    for item, mail in @mail {
      if mail.answers is some(original) and original == given { bag.push(item) }
    }
  }

  if bag.is_empty() { return turn }
  var moves: List<(Char, Int)> = [(here, 1)]
  for (from, to, turns) in @paths {
    if from == here { moves.push((to, turns)) }
  }

  for boat in 0..@loops.size {
    if not may_ride or @mark(boat, turn) != here { continue }
    var turns = 1
    while @mark(boat, turn + turns) == '~' { turns += 1 }
    moves.push_unique((@mark(boat, turn + turns), turns))
  }

  moves.filter_map(((to, turns)) => @earliest(to, turn + turns, bag, may_ride)).min()
}

fn Sketch.town(self) -> Town {
  Town {
    post_office: 'A',
    towpaths: Map.of(@paths, ((from, to, turns)) => ((from, to), turns)),
    boats: @loops.map(posted => Boat("", posted)),
    mail: @mail,
  }
}

fn Sketch.finish(self, may_ride: Bool) -> Int? {
  var parcels = List<Int>()
  for item, mail in @mail {
    if mail.answers is none { parcels.push(item) }
  }

  @earliest('A', 0, parcels, may_ride)
}

test "the solver's finish is the model's, in random towns" (seed: u64) {
  sketch = random_sketch(seed)
  expect fastest_finish(Plan(sketch.town()), last_turn)?.end().turn == sketch.finish(may_ride: true)
}

test "a round can be finished on foot just when the model's can, in random towns" (seed: u64) {
  sketch = random_sketch(seed)
  finish = sketch.finish(may_ride: false)
  for turn in 0..=last_turn {
    expect can_finish_on_foot(sketch.town(), turn) == (finish is some(end) and end <= turn)
  }
}

test "a round that wanders loses just its needless strolls, in random towns" (
  seed: u64,
  picks: [u8; 10],
) {
  start = wander(Plan(random_sketch(seed).town()), picks)
  round = fastest_finish(start, start.end().turn + last_turn) else return
  expect stroll_fault(round, without_needless_strolls(round)) is none
}
