// A round as it plays out on the map.
import ./plan { Plan }
import ./scene { Tick, ticks_per_turn }

pub const beat = 70ms

// Long enough to read what was delivered.
const beats_per_handover = 16

// Whose round is playing. Its tiles can't tell, since the player's may be the same as the fastest.
pub type Whose = own | fastest

pub type Playback {
  pub readonly whose: Whose,
  pub readonly plan: Plan,
  pub readonly tick: Tick = 0,
  beats_paused: Size = 0,
}
  claim @tick <= @plan.end().turn * ticks_per_turn
  claim every method { identical(@plan, old @plan) }

pub fn Playback.new(whose: Whose, take plan: Plan) -> Playback { Playback { whose, plan } }

// The position of the stop that the carrier is at, or else last left.
pub fn Playback.last_stop_index(self) -> Size {
  claim result < @plan.stops.size and @plan.stops[result].turn * ticks_per_turn <= @tick
  claim result == @plan.tiles.size or @tick < @plan.stops[result + 1].turn * ticks_per_turn

  @plan.last_stop_index(@tick / ticks_per_turn)
}

// `now` is the next instant, or the same one a beat further into a pause that has a limit.
pub spec fn is_next_beat(before: Playback, now: Playback) -> Bool {
  longest_pause = beats_per_handover * before.plan.town.mail.size
  now.tick == before.tick + 1
    or (now.tick == before.tick and before.beats_paused < now.beats_paused <= longest_pause)
}

// Moves on by a beat. Returns false once the round is over.
pub fn Playback.advance(edit self) -> Bool {
  // It skips no instant, never stalls, and isn't over before the plan is.
  claim old @tick <= @tick <= old @tick + 1
  claim if result { is_next_beat(old self, self) }
  claim result or @tick == @plan.end().turn * ticks_per_turn

  at = @last_stop_index()
  is_at_stop = @tick == @plan.stops[at].turn * ticks_per_turn
  if is_at_stop and @beats_paused < beats_per_handover * @plan.handed_over_at(at).size {
    @beats_paused += 1
    return true
  }

  if at == @plan.tiles.size { return false }
  @beats_paused = 0
  @tick += 1
  true
}
