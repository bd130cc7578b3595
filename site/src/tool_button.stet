// A button at the top. It has to work while another finger is turning the stone, when the browser
// makes no click of a tap, so it listens to the pointers too.
import browser

// When a pointer's press takes effect.
pub type Timing =
  // This is for what can't wait while the stone rolls on, and opens nothing under the finger.
  | landing
  // This is for what a slip mustn't do, or what opens a dialog. A finger can still slide off, and
  // it has gone before anything appears under it.
  | lifting

// Whether a second finger has joined the latest touch. It stays true as they lift.
var is_multi_touch = false

// The other finger may land anywhere, so the page passes on every landing.
pub fn notice_landing(event: PointerEvent) {
  if not event.touch { return }
  @is_multi_touch = browser.event_of(event.handle)?.as<browser.PointerEvent>()?.is_primary == false
}

pub view ToolButton(on.press, children: view(), acts_at: Timing = :lifting, ...button) {
  var landed: Int? = none

  // A lone finger is left to its click, so that the page drops the second half of a double tap.
  live replaces_click = acts_at == :lifting and @is_multi_touch

  <button
    class="icon"
    on.pointerdown={
      @landed = event.id
      if acts_at == :landing and event.button == 0 { on.press() }
    }
    on.touchstart={if @replaces_click { event.prevent_default() }}
    on.pointerup={
      is_inside = 0.0 <= event.x <= event.width and 0.0 <= event.y <= event.height
      if @replaces_click and event.touch and @landed == event.id and is_inside { on.press() }
    }
    // A click that a key made has a count of 0, and had no landing.
    on.click={if acts_at == :lifting or event.click_count == 0 { on.press() }}
    ...
  >
    children()
  </button>
}
