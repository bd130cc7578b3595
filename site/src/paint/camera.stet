// Where in the cavern the middle of the screen is.
import ../run { Run }
import ../vector { Vector }

// The camera looks ahead by this many seconds of travel, and closes in at this rate.
const lead_seconds = 0.45
const follow_rate = 3.0

pub fn follow(camera: Vector, run: Run, seconds: F64) -> Vector {
  ahead = run.position().plus(run.world.body.velocity.times(lead_seconds))
  camera.toward(ahead, 1.0 - (-follow_rate * seconds).exp())
}
