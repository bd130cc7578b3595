// How the stone feels to drive. Lengths are in millimeters, and times are in seconds.
import ./body { Body, Load, step_seconds }
import ./length { Loss, loss_of }
import ./vector { Vector }

const gravity = 1100.0
const fastest_fall = 1300.0

// The player's torque, as the acceleration that it gives the stone's rim.
const drive = 5200.0
const jagged_rim_speed = 440.0
const round_rim_speed = 860.0

// A sharp corner that's sunk in softer rock pulls the stone toward itself this hard. The hold fades
// just slowly enough for the next corner to land.
const corner_pull = 3.6 * gravity
const hold_seconds = 0.2

// A corner spends only a moment in each groove, so rock has to give way faster than the stone does.
const carving_rate = 0.00008
const grinding_rate = 0.000033

// A corner that's dragged through soft rock takes this many times more, which is what bores a
// tunnel.
const gouging = 4.0

pub table Turn | sign: F64 {
  left         | -1.0
  coast        | 0.0
  right        | 1.0
}

// `grip` is the sharpness of a corner that's on softer rock, and is 0 on any other.
pub fn friction(grip: F64) -> F64 { 0.85 + 1.4 * grip }

// The most that one facet can push in a step. Rock that's softer than the stone, by `lead` on the
// Mohs scale, gives way beyond that. So a corner sinks in until enough facets share its load.
pub fn strength(lead: Int) -> F64 {
  if lead <= 0 { return F64.infinity() }
  gravity * step_seconds * if lead >= 3 { 2.4 } else { 3.2 }
}

// Applies a step's worth of gravity, of the corners' hold and of the player's torque.
pub fn accelerate(edit body: Body, turn: Turn, hold: Vector, bite: F64, radius: F64) {
  pull = hold.times(corner_pull).plus(Vector(0.0, gravity))
  velocity = body.velocity.plus(pull.times(step_seconds))
  body.velocity = velocity.unit().times(min(velocity.length(), fastest_fall))

  // Like a motor's, the torque falls off as the stone nears its top speed.
  roundness = (1.0 - bite) * (1.0 - bite)
  top_speed = jagged_rim_speed + (round_rim_speed - jagged_rim_speed) * roundness
  effort = (3.0 * (1.0 - turn.sign * body.spin * radius / top_speed)).clamp(0.0, 1.0)
  leverage = 0.55 + 0.9 * hold.length()
  body.spin += turn.sign * effort * leverage * drive / radius * step_seconds
}

// The hold for the next step, given that of the corners that are in the rock now. A stone that
// isn't being turned lets go.
pub fn next_hold(hold: Vector, fresh: Vector, turn: Turn) -> Vector {
  if turn == :coast { return Vector {} }
  firmness = max(hold.length() - step_seconds / hold_seconds, fresh.length())
  hold.plus(fresh.times(0.3)).unit().times(firmness)
}

// Wear goes with load times rubbing, and is quicker the further apart the hardness numbers are.
// `body` is as it was before the contact slowed it.
pub fn loss(body: Body, load: Load, turn: Turn, lead: Int, exposure: F64) -> Loss {
  rate = F64(min(lead.abs(), 3) + 5) * if lead > 0 { carving_rate } else { grinding_rate }
  sliding = body.velocity_at(load.contact.point).length() * if lead > 0 { gouging } else { 1.0 }
  rubbing = sliding + 2.4 * body.spin * body.spin

  // The stone's exposed parts go first. Otherwise its bouncing would hammer flats into it.
  share = if lead > 0 { 1.0 } else { 0.02 + exposure }

  // A stalled stone grinds against whatever has stopped it, so it can't stay jammed in a gap.
  straining = turn.sign.abs() * 600.0 / (1.0 + body.spin.powi(4))
  crushed = if load.push >= load.strength { -load.contact.gap } else { 0.0 }
  loss_of(max(crushed, load.push * (rubbing * share + straining) * rate))
}
