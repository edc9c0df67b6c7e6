import ./samples { island_town }
import ./town { Boat }

fn standing(landing: Landing, turn: Turn) -> Stop {
  Stop { landing, turn, delivered: [false, false] }
}

test "a walk needs a towpath, and takes its turns" {
  expect step(island_town(), standing('A', 0), :walk('B')) == standing('B', 2)
  expect step(island_town(), standing('A', 0), :walk(each('A', 'C', 'Z'))) is none
}

test "a boat can't be boarded a turn early or a turn late" {
  expect step(island_town(), standing('A', each(0, 2)), :board(0)) is none
}

test "a boat that's elsewhere, or doesn't exist, can't be boarded" {
  expect step(island_town(), standing('A', 1), :board(each(1, 2))) is none
}

test "a ride ends at the boat's next call" {
  expect arrival(island_town(), standing('A', 6), :board(0)) == Call { landing: 'C', turn: 8 }
}

test "meeting a reply's addressee does nothing until it's collected" {
  expect step(island_town(), standing('A', 0), :wait) == standing('A', 1)
}

test "a reply stays in the bag while its boat is away" {
  expect step(island_town(), standing('C', 8), :wait)?.delivered == [true, false]
}

test "a reply is delivered at once if its boat is there too" {
  expect step(island_town(), standing('A', 1), :board(0))?.delivered == [true, true]
}

test "a boat that starts at the post office gets its mail on turn 0" {
  expect first_stop(Town { ..island_town(), post_office: 'C' }).delivered == [true, false]
}

test "the choices are the tiles that can be played" {
  expect choices(island_town(), standing('A', 1)) == [:wait, :walk('B'), :board(0)]
  expect choices(island_town(), standing('C', 4)) == [:wait]
}
