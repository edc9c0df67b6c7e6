// Checks a round's waits against the strolls that it had before, with none of the code in
// strolls.stet. The tests try it in random towns, and slow/every_puzzle.stet on the graded puzzles.
import /src/level { Level }
import /src/plan { Plan }
import /src/rules { Tile }
import /src/solver { fastest_finish }
import /src/town { Landing, Town }

data Move { tile: Tile, from: Landing, leaves: Int, to: Landing, arrives: Int }

pub fn fastest_round_fault(level: Level) -> Text? {
  solved = fastest_finish(level.blank_plan(), level.target()) else return "the target can't be met"
  stroll_fault(solved, level.best)
}

pub fn stroll_fault(before: Plan, after: Plan) -> Text? {
  town = before.town.value
  (was, now) = (moves_of(before), moves_of(after))
  if not delivers_all(town, now) { return "mail is left undelivered" }
  if after.end().turn > before.end().turn { return "the round takes longer" }
  if now.any(move => move.tile is not :wait and not was.has(move)) { return "a tile is new" }

  // A round that wasn't the fastest may now be over sooner.
  end = after.end().turn
  if was.any(move => move.tile is :board(_) and move.leaves < end and not now.has(move)) {
    return "a ride is gone"
  }

  all_waits = with_no_strolls(was).filter(move => move.leaves < end)
  if delivers_all(town, with_no_strolls(was)) and now != all_waits {
    return "the wrong strolls became waits"
  }

  if strolls(now).any(((first, last)) => delivers_all(town, waiting_out(now, first, last))) {
    return "a needless stroll is left"
  }

  none
}

fn moves_of(plan: Plan) -> List<Move> {
  List.filled_by(plan.tiles.size, at => {
    (from, to) = (plan.stops[at], plan.stops[at + 1])
    Move {
      tile: plan.tiles[at],
      from: from.landing,
      leaves: from.turn,
      to: to.landing,
      arrives: to.turn,
    }
  })
}

// The first and last move of each stroll, by where they start, and then with the longest first.
fn strolls(moves: [Move]) -> List<(Int, Int)> {
  var found = List<(Int, Int)>()
  for first, out in moves {
    for last in reverse first + 1..moves.size {
      if out.tile is :walk(_)
          and moves[last].tile == :walk(out.from)
          and moves[first..last].all(move => move.tile is not :board(_)) {
        found.push((first, last))
      }
    }
  }

  found
}

fn waiting_out(moves: [Move], first: Int, last: Int) -> List<Move> {
  (here, start) = (moves[first].from, moves[first].leaves)
  waits = List.filled_by(moves[last].arrives - start, turns => {
    Move { tile: :wait, from: here, leaves: start + turns, to: here, arrives: start + turns + 1 }
  })

  moves[..first] + waits + moves[last + 1..]
}

fn with_no_strolls(take moves: List<Move>) -> List<Move> {
  while strolls(moves).first() is some((first, last)) { moves = waiting_out(moves, first, last) }
  moves
}

fn delivers_all(town: Town, moves: [Move]) -> Bool {
  var plan = Plan(town)
  for move in moves {
    plan = plan.followed_by(move.tile) else panic("{move.tile} can't be played")
  }

  plan.is_finished()
}
