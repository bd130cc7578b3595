// The run that's being played.
import ./body { step_seconds }
import ./cavern { Offer }
import ./caverns { CavernName }
import ./controls { Source }
import ./handling { Turn }
import ./records
import ./run { Run }
import ./score { Score }
import ./sounds
import ./world { Touch }

pub var cavern_name = CavernName.first_scratch
pub var current = Run(CavernName.first_scratch.plan(), CavernName.first_scratch.softest())
pub var is_in_menu = true

// A stone that isn't being turned lets go of a roof. So if it was being turned when the menu
// opened, the pause lasts until it's turned again.
pub var awaits_turn = false
pub live is_paused = @is_in_menu or @awaits_turn

// The cavern whose choice of stones is open. It covers the menu or the finish, which stay as they
// are.
pub var choosing: CavernName? = none
var last_chosen = Map<CavernName, Offer>()

// This is true for the finish's first second, or until it's left.
pub var has_just_ended = false

// This counts the runs, so that a view can start over with each.
pub var attempt = 0

// How far the page's clock is ahead of the run's, which is within half a step.
var spare_seconds = 0.0

pub fn pick(name: CavernName) {
  @has_just_ended = false
  if name.has_choice() { @choosing = name } else { start(name, name.softest()) }
}

pub fn close_choice() { @choosing = none }

pub fn suggested_in(name: CavernName) -> Offer { @last_chosen.get(name) else name.softest() }

pub fn start(name: CavernName, offer: Offer) {
  // A key that's held in a dialog wasn't pressed for this run.
  if @is_in_menu or @current.is_over() { controls.release_all() }
  @awaits_turn = false
  @has_just_ended = false
  @cavern_name = name
  @current = Run(name.plan(), offer)
  @attempt += 1
  @last_chosen[name] = offer
  close_choice()
  close_menu()
}

pub fn restart() { start(@cavern_name, @current.offer) }

// The choice only ever covers the menu or the finish, so nothing is taken back there either.
pub fn take_back() {
  if not @is_in_menu { @current.take_back() }
}

pub fn press(source: Source, turn: Turn) {
  controls.press(source, turn)
  go_on_if_turning()
}

pub fn open_menu() {
  if @is_in_menu { return }
  @is_in_menu = true
  @has_just_ended = false
  if controls.turn != :coast { @awaits_turn = true }

  // The menu takes the turning buttons away, so they'd never hear a finger lift.
  controls.release_pointers()
}

pub fn close_menu() {
  @is_in_menu = false
  sounds.wake()
  go_on_if_turning()
}

fn go_on_if_turning() {
  if not @is_in_menu and controls.turn != :coast { @awaits_turn = false }
}

// Every step is the same length, so the game plays the same at any frame rate.
pub fn advance(seconds: F64) -> List<Touch> {
  if @is_paused or @current.is_over() { return [] }
  var touches = List<Touch>()
  @spare_seconds += seconds
  while @spare_seconds > step_seconds / 2.0 {
    @spare_seconds -= step_seconds
    touches.append(@current.step(controls.turn))
  }

  if @current.is_over() {
    controls.release_all()
    @has_just_ended = true
  }

  if @current.stage == :finished {
    records.add(@cavern_name, @current.offer.stone, Score(@current))
  }

  touches
}

task settle {
  run while @has_just_ended

  await sleep(1s)
  @has_just_ended = false
}

// A key that's let go in another window is never reported, and nobody there is watching the stone.
task notice_leaving {
  loop {
    await Window.wait_for(["blur", "visibilitychange"])
    if @current.stage == :rolling { open_menu() }
    controls.release_all()
  }
}
