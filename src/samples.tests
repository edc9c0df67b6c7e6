// Towns, plans and desks for the tests to share.
import ./desk { Desk }
import ./plan { Plan }
import ./rules { Tile, choices }
import ./town { Boat, Mail, Town, Turn }

// A and B are joined by a towpath, and C is an island that Otter shares with Heron on turn 3.
//
//     turn   0 1 2 3 4 5 6 7 8 9
//     Heron  B A ~ C ~ B A ~ C ~
//     Otter  C ~ D C ~ D C ~ D C
pub fn island_town() -> Town {
  Town {
    post_office: 'A',
    towpaths: Map.of_pairs([(('A', 'B'), 2), (('B', 'A'), 2)]),
    boats: [Boat("Heron", "BA~C~"), Boat("Otter", "C~D")],
    mail: [Mail { name: "Cake", to: 1 }, Mail { name: "Thanks", to: 0, answers: 0 }],
  }
}

// Returns the number of turns after which all the boats begin a lap together.
pub fn period_of(town: Town) -> Int {
  var period = 1
  for boat in town.boats { period *= boat.circuit.size / period.gcd(boat.circuit.size) }
  period
}

pub fn plan_of(town: Town, tiles: [Tile]) -> Plan {
  var plan = Plan(town)
  for tile in tiles {
    plan = plan.followed_by(tile) else panic("{tile} can't be played")
  }

  plan
}

pub type FewPicks = List<u8> where it.size <= 12

// Adds a tile for each pick, out of those that can be played, until the round is finished.
pub fn wander(take plan: Plan, picks: [u8]) -> Plan {
  for pick in picks {
    if plan.is_finished() { break }
    tiles = choices(plan.town.value, plan.end())
    plan = plan.followed_by(tiles[Int(pick) % tiles.size]) else panic("a choice was refused")
  }

  plan
}

pub fn move_cursor_to(edit desk: Desk, turn: Turn) {
  for _ in turn..desk.cursor { desk.apply(:earlier) }
  for _ in desk.cursor..turn { desk.apply(:later) }
  expect desk.cursor == turn
}

// Returns the turn on which each item of the mail reaches its boat. It goes only by where everyone
// is, and not by what the plan says has been delivered.
pub fn delivery_turns(plan: Plan) -> List<Int?> {
  var turns = List<Int?>()
  for mail in plan.town.mail {
    collected: Int? = if mail.answers is some(original) { turns[original] } else { 0 }
    circuit = plan.town.boats[mail.to].circuit
    meeting = plan.stops.first_where(stop => {
      circuit[stop.turn % circuit.size] == stop.landing
        and collected is some(turn)
        and turn <= stop.turn
    })

    turns.push(meeting.map(stop => Int(stop.turn)))
  }

  turns
}
