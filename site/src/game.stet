// The run that's being played.
import ./body { step_seconds }
import ./cavern { Offer }
import ./caverns { CavernName }
import ./controls
import ./records
import ./run { Run }
import ./score { Score }
import ./sounds
import ./world { Touch }

pub var cavern_name = CavernName.first_scratch
pub var current = Run(CavernName.first_scratch.plan(), CavernName.first_scratch.softest())
pub var is_in_menu = true

// This counts the runs, so that a view can start over with each.
pub var attempt = 0

// How far the page's clock is ahead of the run's, which is within half a step.
var spare_seconds = 0.0

pub fn start(name: CavernName, offer: Offer) {
  @cavern_name = name
  @current = Run(name.plan(), offer)
  @attempt += 1
  close_menu()
}

pub fn restart() { start(@cavern_name, @current.offer) }

pub fn open_menu() {
  @is_in_menu = true
  controls.release_all()
}

pub fn close_menu() {
  @is_in_menu = false
  sounds.wake()
}

// Every step is the same length, so the game plays the same at any frame rate.
pub fn advance(seconds: F64) -> List<Touch> {
  if @is_in_menu or @current.is_over() { return [] }
  var touches = List<Touch>()
  @spare_seconds += seconds
  while @spare_seconds > step_seconds / 2.0 {
    @spare_seconds -= step_seconds
    touches.append(@current.step(controls.turn))
  }

  if @current.is_over() { controls.release_all() }
  if @current.stage == :finished { records.add(@cavern_name, @current.offer.stone, Score(@current)) }
  touches
}

// A key that's let go in another window is never reported, and nobody there is watching the stone.
task notice_leaving {
  loop {
    await Window.wait_for(["blur", "visibilitychange"])
    if @current.stage == :rolling { open_menu() } else { controls.release_all() }
  }
}
