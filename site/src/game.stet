// The run that's being played.
import ./body { step_seconds }
import ./caverns { CavernName }
import ./controls
import ./run { Run }
import ./world { Touch }

pub var cavern_name = CavernName.first_scratch
pub var current = Run(CavernName.first_scratch.plan())

// This counts the runs, so that a view can start over with each.
pub var attempt = 0

// How far the page's clock is ahead of the run's, which is within half a step.
var spare_seconds = 0.0

pub fn start(name: CavernName) {
  @cavern_name = name
  @current = Run(name.plan())
  @attempt += 1
}

pub fn restart() { start(@cavern_name) }

// Every step is the same length, so the game plays the same at any frame rate.
pub fn advance(seconds: F64) -> List<Touch> {
  var touches = List<Touch>()
  @spare_seconds += seconds
  while @spare_seconds > step_seconds / 2.0 {
    @spare_seconds -= step_seconds
    touches.append(@current.step(controls.turn))
  }

  if @current.is_over() { controls.release_all() }
  touches
}

// A key that's let go in another window is never reported.
task notice_leaving {
  loop {
    await Window.wait_for(["blur"])
    controls.release_all()
  }
}
