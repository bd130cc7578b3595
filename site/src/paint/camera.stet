// Where in the cavern the middle of the screen is.
import ../run { Run }
import ../vector { Vector }

// The camera looks ahead by this many seconds of travel, and closes in at this rate.
const lead_seconds = 0.45
const follow_rate = 3.0

// A stone that's waiting for a turn never catches up, so a fast one would be left out of view. The
// camera stays within this many millimeters of it.
const waiting_lead = 200.0

pub fn follow(camera: Vector, run: Run, seconds: F64, is_waiting: Bool = false) -> Vector {
  lead = run.world.body.velocity.times(lead_seconds)
  share = if is_waiting and lead.length() > waiting_lead {
    waiting_lead / lead.length()
  } else {
    1.0
  }

  ahead = run.position().plus(lead.times(share))
  camera.toward(ahead, 1.0 - (-follow_rate * seconds).exp())
}
