import ./catalog { Position }
import ./level { Level }
import ./puzzles { puzzles }
import ./samples { wander }

test "the carrier walks to the Bakery, and rides Heron to the Chapel" {
  level = Level(puzzles[0])
  scenes = [0, 1, 2, 3, 4].map(turn => Scene(level.chart, level.best, turn * ticks_per_turn))
  expect scenes.map(scene => scene.carrier) == [
    :standing('A'),
    :walking(Square { x: 10, y: 2 }),
    :standing('B'),
    :aboard(0),
    :standing('C'),
  ]
  expect scenes[2].hulls[0] == Hull { square: Square { x: 15, y: 3 }, motion: :moored('B') }
  expect scenes[3].hulls[0].motion == :sailing(:east)
}

test "boats keep to their loops and to the water, whatever the plan" (
  puzzle: Position,
  picks: [u8; 12],
  tick: u8,
) {
  level = Level(puzzles[puzzle])
  hulls = Scene(level.chart, wander(level.blank_plan(), picks), tick).hulls
  expect hulls == Scene(level.chart, level.best, tick).hulls
  expect hulls.all(hull => level.chart.ground(hull.square) is :water)
  expect Set.of(hulls.map(hull => hull.square)).size == hulls.size
}

test "a boat is shown beside a landing just when its loop has it there" {
  level = Level(puzzles[each(0..puzzles.size)])
  for turn in 0..100 {
    for at, hull in Scene(level.chart, level.best, turn * ticks_per_turn).hulls {
      if level.town.boats[at].landing_at(turn) is some(landing) {
        quay = level.chart.landings[landing]
        expect hull.motion == :moored(landing)
        expect (hull.square.x - quay.x).abs() + (hull.square.y - quay.y).abs() <= 2
      } else {
        expect hull.motion is :sailing(_)
      }
    }
  }
}

test "the carrier is drawn where the plan has them, at every instant" (
  puzzle: Position,
  picks: [u8; 30],
) {
  level = Level(puzzles[puzzle])
  plan = wander(level.blank_plan(), picks)
  for at, tile in plan.tiles {
    (from, to) = (plan.stops[at], plan.stops[at + 1])
    expect carrier_at(level.chart, plan, from.turn * ticks_per_turn) == :standing(from.landing)
    for tick in from.turn * ticks_per_turn + 1..to.turn * ticks_per_turn {
      expect match (tile, carrier_at(level.chart, plan, tick)) {
        (:wait, :standing(landing)) => landing == from.landing
        (:board(boat), :aboard(shown)) => shown == boat
        (:walk(_), :standing(landing)) =>
          landing == from.landing and tick / ticks_per_turn == from.turn
        (:walk(end), :walking(square)) => level.chart.towpaths[(from.landing, end)].has(square)
        else => false
      }
    }
  }

  last_tick = plan.end().turn * ticks_per_turn
  for tick in [last_tick, last_tick + 1, last_tick + 1000] {
    expect carrier_at(level.chart, plan, tick) == :standing(plan.end().landing)
  }
}
