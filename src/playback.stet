// A round as it plays out on the map.
import ./plan { Plan }
import ./scene { Tick, ticks_per_turn }

pub const beat = 70ms

// Long enough to read what was delivered.
const beats_per_handover = 16

pub type Playback { pub readonly plan: Plan, pub readonly tick: Tick = 0, beats_paused: Size = 0 }

pub fn Playback.new(take plan: Plan) -> Playback { Playback { plan } }

// Moves on by a beat. Returns false once the round is over.
pub fn Playback.advance(edit self) -> Bool {
  at = @plan.stop_by(@tick / ticks_per_turn)
  is_at_stop = @tick == @plan.stops[at].turn * ticks_per_turn
  if is_at_stop and @beats_paused < beats_per_handover * @plan.handed_over_at(at).size {
    @beats_paused += 1
    return true
  }

  if at == @plan.tiles.size { return false }
  @beats_paused = 0
  @tick += 1
  true
}
