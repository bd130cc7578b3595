// The canvas that the game is played on, and the loop that drives both.
import browser
import ./game
import ./paint/pen { fit }
import ./paint/scene { Scene }

// A hidden tab gets no frames, so a longer gap than this isn't made up.
const longest_frame_ms = 100.0

pub view Stage() {
  <canvas
    id="stage"
    key={game.attempt}
    role="img"
    aria-label="A crystal in a cavern"
    on.mount={await animate(element)}
  ></canvas>
}

fn animate(canvas: HTMLCanvasElement) {
  pen = canvas.get_context("2d", alpha: false) else return
  var scene = Scene(game.current)
  scene.paint(pen, fit(canvas), game.current)
  var last_frame = await Window.next_frame()
  loop {
    now = await Window.next_frame()
    seconds = min(now - last_frame, longest_frame_ms) / 1000.0
    last_frame = now
    touches = game.advance(seconds)
    scene.advance(game.current, touches, seconds)
    scene.paint(pen, fit(canvas), game.current)
  }
}
