// The run that's being played.
import ./body { step_seconds }
import ./cavern { Offer }
import ./caverns { CavernName }
import ./controls { Source }
import ./flow { Flow }
import ./handling { Turn }
import ./records
import ./run { Run }
import ./score { Score }
import ./sounds
import ./world { Touch }

pub var cavern_name = CavernName.first_scratch
pub var current = Run(CavernName.first_scratch.plan(), CavernName.first_scratch.softest())
pub var flow = Flow.first_menu()
var last_chosen = Map<CavernName, Offer>()

// This counts the runs, so that a view can start over with each.
pub var attempt = 0

// How far the page's clock is ahead of the run's, which is within half a step.
var spare_seconds = 0.0

pub fn pick(name: CavernName) {
  if name.has_choice() { @flow.open_choice(name) } else { start(name, name.softest()) }
}

pub fn close_choice() { @flow.close_choice() }

pub fn suggested_in(name: CavernName) -> Offer { @last_chosen.get(name) else name.softest() }

pub fn start(name: CavernName, offer: Offer) {
  // A key that's held in a dialog wasn't pressed for this run.
  if @flow.screen != :cavern { controls.release_all() }
  @flow = Flow.new_run()
  @cavern_name = name
  @current = Run(name.plan(), offer)
  @attempt += 1
  @last_chosen[name] = offer
  sounds.wake()
}

pub fn restart() { start(@cavern_name, @current.offer) }

pub fn take_back() {
  if @flow.screen == :cavern { @current.take_back() }
}

pub fn press(source: Source, turn: Turn, is_repeat: Bool = false) {
  if is_repeat and not @flow.heeds_repeats() { return }
  controls.press(source, turn)
  @flow.notice_turn(controls.turn)
}

pub fn open_menu() {
  @flow.open_menu(controls.turn)

  // The menu takes the turning buttons away, so they'd never hear a finger lift.
  controls.release_pointers()
}

pub fn close_menu() {
  @flow.close_menu(controls.turn, @current.is_over())
  sounds.wake()
}

// Every step is the same length, so the game plays the same at any frame rate.
pub fn advance(seconds: F64) -> List<Touch> {
  if not @flow.is_going() { return [] }
  var touches = List<Touch>()
  @spare_seconds += seconds
  while @spare_seconds > step_seconds / 2.0 {
    @spare_seconds -= step_seconds
    touches.append(@current.step(controls.turn))
  }

  if @current.is_over() {
    controls.release_all()
    @flow.open_finish()
  }

  if @current.stage == :finished {
    records.add(@cavern_name, @current.offer.stone, Score(@current))
  }

  touches
}

// A key that's let go in another window is never reported, and nobody there is watching the stone.
task notice_leaving {
  loop {
    await Window.wait_for(["blur", "visibilitychange"])
    if @current.stage == :rolling { open_menu() }
    controls.release_all()
  }
}
