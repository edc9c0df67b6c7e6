// What a puzzle gives the player: the towpaths, the boats with their posted loops, and the mail.

// A landing is known by its capital letter on the map.
pub type Landing = Char

// The day begins at turn 0.
pub type Turn = Int where it >= 0

// Where a boat is on each turn of its loop. It's none while the boat is between landings.
pub type Circuit = List<Landing?> where it.size > 0 and it.any(place => place is not none)

pub data Boat { name: Text, circuit: Circuit }

// A landing, and a turn on which someone is there.
pub data Call { landing: Landing, turn: Turn }

// `posted` has a character for each turn of the loop: a landing's letter, or ~ for open water.
pub fn Boat.new(name: Str, posted: Str) -> Boat {
  Boat {
    name,
    circuit: posted.char_list().map(mark => if mark == '~' { none } else { some(mark) }),
  }
}

// The posted loop has the boat at this landing on this turn.
pub spec fn is_moored(boat: Boat, landing: Landing, turn: Int) -> Bool {
  boat.circuit.get(turn % boat.circuit.size) is some(some(posted)) and posted == landing
}

// The posted loop has the boat between landings on this turn.
pub spec fn is_under_way(boat: Boat, turn: Int) -> Bool {
  boat.circuit.get(turn % boat.circuit.size) is some(none)
}

pub fn Boat.landing_at(self, turn: Turn) -> Landing? {
  claim if result is some(landing) {
    is_moored(self, landing, turn)
  } else {
    is_under_way(self, turn)
  }

  @circuit[turn % @circuit.size]
}

// Returns the first time after `turn` that the boat is at a landing, which may be the same one.
pub fn Boat.next_call(self, turn: Turn) -> Call {
  claim result.turn > turn and is_moored(self, result.landing, result.turn)
  claim every between in turn + 1..result.turn { is_under_way(self, between) }

  var later: Turn = turn + 1
  loop {
    if @landing_at(later) is some(landing) { return Call { landing, turn: later } }
    later += 1
  }
}

pub type WalkingTurns = Int where it >= 1

// A parcel, or a reply to one. `to` is a position in the town's boats.
pub data Mail {
  name: Text,
  to: Size,
  // For a reply, the position of the mail that it answers. It's collected when that's delivered.
  answers: Size? = none,
}

pub data Town {
  post_office: Landing,
  // Each towpath is here twice, once for each direction.
  towpaths: Map<(Landing, Landing), WalkingTurns>,
  boats: List<Boat>,
  mail: List<Mail>,
}
  where every at, item in mail {
    item.to < boats.size and if item.answers is some(original) { original < at } else { true }
  }
