// Reads the stage's pixels by their places in the cavern.
import test_tabs { BrowserTab, TestColor, css, wait }
import ../handling { Turn }
import ../paint/camera { follow }
import ../run { Run }
import ../vector { Vector }
import ./courses { Course, frame, roll }
import ./page { begin, open_menu }

// A page at ten frames a second, beside the same run played with no page.
pub data Replay { tab: BrowserTab, window: (Int, Int), run: Run, camera: Vector }

pub fn Replay.new(course: Course, window: (Int, Int)) -> Replay {
  tab = open_menu()
  begin(tab, course)
  run = course.start()
  Replay { tab, window, camera: run.position(), run }
}

// `turn` is none while the game is paused. Large frames are slow, so only the last `watched` are.
pub fn Replay.play(edit self, turn: Turn?, frames: Int, watched: Int = 1) {
  if frames > watched { @tab.resize(200, 200) }
  for number in 1..=frames {
    if number == frames + 1 - watched { @tab.resize(@window.0, @window.1, pixel_ratio: 2.0) }
    wait(frame)
    if turn is some(held) { roll(edit @run, held, frame) }
    @camera = follow(@camera, @run, 0.1)
  }
}

pub fn Replay.color_at(self, place: Vector) -> TestColor {
  pixels_per_mm = min(F64(@window.0) / 620.0, F64(@window.1) / 720.0)
  middle = Vector(F64(@window.0), F64(@window.1)).times(0.5)

  // The picture only ever moves by whole pixels of the canvas, which are half a CSS pixel.
  origin = middle.minus(@camera.times(pixels_per_mm)).times(2.0)
  pixel = Vector(origin.x.round(), origin.y.round()).times(0.5).plus(place.times(pixels_per_mm))
  @tab.color_at(css("#stage"), pixel.x, pixel.y)
}
