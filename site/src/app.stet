import ./controls
import ./finish { Finish }
import ./game
import ./hud { Hud }
import ./stage { Stage }

view Page() {
  <main class="dark" on.keydown={press_key(event)} on.keyup={controls.release(event.code)}>
    <Stage/>
    <div class="vignette"></div>
    <Hud/>
    if game.current.is_over() { <Finish/> }
  </main>
}

fn press_key(event: KeyEvent) {
  if event.ctrl or event.meta or event.alt { return }
  if controls.turn_for_key(event.code) is some(way) {
    event.prevent_default()
    controls.press(event.code, way)
  }

  if event.key == "r" { game.restart() }
}
