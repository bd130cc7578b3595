// The picture of a run, from a camera that follows the stone.
import browser
import ../run { Run, streak_radius }
import ../vector { Vector }
import ../world { Touch }
import ./camera { follow }
import ./dust { Dust }
import ./gem
import ./pen { Pen, fill_circle, fill_polygon, glow, hue_of, noise, shade }
import ./tiles { Tiles, tile_mm }

// The screen shows at least this many millimeters across, and down.
const least_view = Vector(620.0, 720.0)

pub type Scene {
  tiles: Tiles,
  camera: Vector,
  dust: Dust = Dust(),
  seconds: F64 = 0.0,
  // This is the run's count, as of the last frame.
  steps_taken_back: Int = 0,
}

pub fn Scene.new(run: Run) -> Scene {
  Scene { tiles: Tiles(run.cavern.untouched_rock()), camera: run.position() }
}

pub fn Scene.advance(edit self, run: Run, touches: [Touch], seconds: F64, is_waiting: Bool) {
  @seconds += seconds

  // A stone that's been taken back may be far out of view, so the camera jumps with it.
  has_jumped = run.steps_taken_back() != @steps_taken_back
  @steps_taken_back = run.steps_taken_back()
  @camera = if has_jumped {
    run.position()
  } else {
    follow(@camera, run, seconds, is_waiting: is_waiting)
  }

  @dust.advance(seconds)
  for touch in touches {
    @dust.raise(touch, run.world.stone.mineral)
    if run.world.stone.mineral.against(touch.ground) == :harder {
      @tiles.mark_carved(touch.scrape.arm.grain)
    }
  }
}

// The next frame paints the rock afresh.
pub fn Scene.discard_tiles(edit self) { @tiles.discard() }

// `size` is the canvas's, in pixels.
pub fn Scene.paint(edit self, pen: Pen, size: Vector, run: Run) {
  // The stone is painted once, with the outline that the next step will collide with.
  claim gem.paint.calls.size == 1
  claim before gem.paint(_, _, _, outline, _) { identical(outline, run.world.outline()) }

  // Tiles only meet without seams if each starts on a whole pixel.
  tile_pixels =
    (min(size.x / least_view.x, size.y / least_view.y) * tile_mm).to_int_clamped(16, 4096)
  scale = F64(tile_pixels) / tile_mm
  half_view = size.times(0.5 / scale)
  (from, to) = (@camera.minus(half_view), @camera.plus(half_view))
  pen.reset_transform()
  pen.fill_style = "#0b0d18"
  pen.fill_rect(0, 0, size.x, size.y)
  pen.set_transform(scale, 0, 0, scale, (-from.x * scale).round(), (-from.y * scale).round())

  world = run.world
  paint_distant_crystals(pen, @camera, half_view, 0.35, "#101425")
  paint_distant_crystals(pen, @camera, half_view, 0.6, "#161b31")
  glow(pen, run.position(), 330.0, hue_of(world.stone.mineral), 0.26)
  paint_daylight(pen, run.cavern.exit, @seconds)
  @dust.paint(pen)
  @tiles.draw(pen, world.hill, from, to, tile_pixels)
  paint_streaks(pen, run, from, to)
  for glowworm in run.glowworms_left { paint_glowworm(pen, glowworm, @seconds) }
  first_outline = world.stone.first_outline(run.position(), world.body.angle)
  gem.paint(pen, world.stone, run.position(), world.outline(), first_outline)
}

fn paint_streaks(pen: Pen, run: Run, from: Vector, to: Vector) {
  color = shade(run.offer.stone, 74.0, opacity: 0.6)
  for streak in run.streaks {
    if from.x < streak.x < to.x and from.y < streak.y < to.y {
      fill_circle(pen, streak, streak_radius, color)
    }
  }
}

// These slide by at only `pace` times the camera's speed, which makes them look far away.
fn paint_distant_crystals(pen: Pen, camera: Vector, half_view: Vector, pace: F64, color: Str) {
  gap = 620.0 * pace
  from = camera.times(pace).minus(half_view).times(1.0 / gap)
  to = camera.times(pace).plus(half_view).times(1.0 / gap)
  for row in from.y.to_int_clamped() - 2..=to.y.to_int_clamped() + 1 {
    for column in from.x.to_int_clamped() - 2..=to.x.to_int_clamped() + 1 {
      place = Vector(F64(column) + noise(column, row), F64(row) + noise(row, column))
      center = place.times(gap).plus(camera.times(1.0 - pace))
      along = Vector.from_angle(1.0 + 1.2 * noise(column + 9, row)).times(gap * 0.6)
      across = along.turned().times(0.07 + 0.1 * noise(column, row + 9))
      prism = [(1.0, 0.0), (0.75, 1.0), (-0.75, 1.0), (-1.0, 0.0), (-0.75, -1.0), (0.75, -1.0)]
      fill_polygon(
        pen,
        prism.map(((a, b)) => center.plus(along.times(a)).plus(across.times(b))),
        color,
      )
    }
  }
}

fn paint_daylight(pen: Pen, exit: Vector, seconds: F64) {
  glow(pen, exit, 520.0, 45, 0.8)
  for ray in 0..12 {
    along = Vector.from_angle(F64(ray * 30).to_radians() + seconds * 0.2)
      .times(110.0 + 70.0 * noise(ray, 1))
    across = along.turned().times(0.09)
    fill_polygon(
      pen,
      [exit.plus(across), exit.plus(along), exit.minus(across)],
      "rgb(255 246 214 / 0.5)",
    )
  }

  fill_circle(pen, exit, 46.0, "#fffaea")
}

fn paint_glowworm(pen: Pen, home: Vector, seconds: F64) {
  phase = seconds * 2.4 + home.x
  glow(pen, home, 62.0 + 8.0 * phase.sin(), 165, 0.7)
  for segment in 0..5 {
    along = F64(segment)
    offset = Vector(along * 5.0 - 12.0, 4.0 * (phase + along * 0.9).sin())
    fill_circle(pen, home.plus(offset), 3.0 + along * 0.7, "#d6fff2")
  }
}
