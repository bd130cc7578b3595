// The canvas that the game is played on, and the loop that drives both.
import browser
import ./game
import ./paint/pen { fit }
import ./paint/scene { Scene }
import ./sounds
import ./world { Touch }

// A hidden tab gets no frames, so a longer gap than this isn't made up.
const longest_frame_ms = 100.0

const glowworm_notes = [1319.0, 1976.0]
const daylight_notes = [523.0, 659.0, 784.0, 1047.0]

// When the browser restarts its graphics, it wipes the rock's tiles along with the stage.
var are_tiles_wiped = false

pub view Stage() {
  <canvas
    id="stage"
    key={game.attempt}
    role="img"
    aria-label="A crystal in a cavern"
    on.mount={await animate(element)}
  ></canvas>
}

fn animate(canvas: HTMLCanvasElement) {
  pen = canvas.get_context("2d", alpha: false) else return
  canvas.on_contextrestored(_ => @are_tiles_wiped = true)
  var scene = Scene(game.current)
  scene.paint(pen, fit(canvas), game.current)
  var last_frame = await Window.next_frame()
  loop {
    now = await Window.next_frame()
    seconds = min(now - last_frame, longest_frame_ms) / 1000.0
    last_frame = now
    if @are_tiles_wiped {
      scene.discard_tiles()
      @are_tiles_wiped = false
    }

    touches = advance_aloud(seconds)
    scene.advance(game.current, touches, seconds, game.flow.is_waiting())
    scene.paint(pen, fit(canvas), game.current)
  }
}

fn advance_aloud(seconds: F64) -> List<Touch> {
  (found_before, was_over) = (game.current.glowworms_found(), game.current.is_over())
  touches = game.advance(seconds)
  sounds.scrape(touches, game.current.offer.stone)
  if game.current.glowworms_found() > found_before { sounds.chime(glowworm_notes) }
  if game.current.stage == :finished and not was_over { sounds.chime(daylight_notes) }
  touches
}
