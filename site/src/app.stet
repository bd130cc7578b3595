import ./controls
import ./game
import ./stage { Stage }

view Page() {
  <main on.keydown={press_key(event)} on.keyup={controls.release(event.code)}>
    <Stage/>
  </main>
}

fn press_key(event: KeyEvent) {
  if event.ctrl or event.meta or event.alt { return }
  if controls.turn_for_key(event.code) is some(way) {
    event.prevent_default()
    controls.press(event.code, way)
  }

  if event.key == "r" { game.restart() }
}
