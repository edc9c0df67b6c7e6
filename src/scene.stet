// Where everyone is on the map at one instant, which may be between two turns.
import ./chart { Chart, Square }
import ./plan { Plan }
import ./town { Boat, Landing }

pub const ticks_per_turn = 8

// Time in fractions of a turn, so that things can be seen to move.
pub type Tick = Int where it >= 0

pub type Heading = north | south | east | west
pub type Motion = moored(Landing) | sailing(Heading)
pub data Hull { square: Square, motion: Motion }
pub type Carrier = standing(Landing) | walking(Square) | aboard(Size)

// `hulls` is in the order of the town's boats.
pub data Scene { hulls: List<Hull>, carrier: Carrier }

pub fn Scene.new(chart: Chart, plan: Plan, tick: Tick) -> Scene {
  var hulls = plan.town.boats.map(boat => hull_at(chart, boat, tick)), taken = List<Square>()

  // Boats that meet are drawn side by side, and those that are moored get the berth.
  for is_moored in [true, false] {
    for edit hull in hulls {
      if (hull.motion is :moored(_)) != is_moored { continue }
      hull.square = chart.free_water_near(hull.square, taken)
      taken.push(hull.square)
    }
  }

  Scene { hulls, carrier: carrier_at(chart, plan, tick) }
}

fn hull_at(chart: Chart, boat: Boat, tick: Tick) -> Hull {
  // A boat may be under way on turn 0, so look a lap later, where it has a call behind it.
  now = tick + boat.circuit.size * ticks_per_turn
  var left = now / ticks_per_turn
  while boat.landing_at(left) is none { left -= 1 }
  from = boat.landing_at(left) else panic("the loop above stopped at a call")
  next = boat.next_call(left)
  route = chart.waterway(from, next.landing)
  if now == left * ticks_per_turn or from == next.landing {
    return Hull { square: route[0], motion: :moored(from) }
  }

  at = progress(route, left, next.turn, now)
  Hull { square: route[at], motion: :sailing(heading(route[at], route[at + 1])) }
}

fn carrier_at(chart: Chart, plan: Plan, tick: Tick) -> Carrier {
  at = plan.last_stop_index(tick / ticks_per_turn)
  stop = plan.stops[at]
  if at == plan.tiles.size or tick == stop.turn * ticks_per_turn { return :standing(stop.landing) }
  match plan.tiles[at] {
    :wait => :standing(stop.landing)
    :board(boat) => :aboard(boat)
    :walk(to) => {
      route = chart.towpaths[(stop.landing, to)]
      walked = progress(route, stop.turn, plan.stops[at + 1].turn, tick)
      if walked == 0 { :standing(stop.landing) } else { :walking(route[walked]) }
    }
  }
}

// How many squares along a route someone is, who leaves and arrives on these turns.
fn progress(route: [Square], leaves: Int, arrives: Int, tick: Int) -> Int {
  (route.size - 1) * (tick - leaves * ticks_per_turn) / ((arrives - leaves) * ticks_per_turn)
}

fn heading(from: Square, to: Square) -> Heading {
  if to.y < from.y {
    :north
  } else if to.y > from.y {
    :south
  } else if to.x > from.x {
    :east
  } else {
    :west
  }
}
