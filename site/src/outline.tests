// The stone on the screen has the outline that it collides with, all the way round and as it moves.
import test_tabs { TestColor }
import ./handling { Turn }
import ./helpers/courses { Course }
import ./helpers/replay { Replay }
import ./mineral { any_rock }
import ./overlap
import ./run { streak_radius }
import ./vector { Vector }

with test_tabs

// The pixels are read this many millimeters to each side of the outline.
const slack = 0.5

// In both of these windows a millimeter is two CSS pixels, and four of the canvas's.
const wide = (1600, 1440)
const tall = (1240, 1600)

// Two places beside each of the outline's edges, `mm` outside it.
fn Replay.ring(self, mm: F64) -> List<Vector> {
  outline = @run.world.outline()
  var places = List<Vector>()
  for i, from in outline {
    to = outline[(i + 1) % outline.size]
    outward = from.minus(to).unit().turned()
    for share in [0.25, 0.75] { places.push(from.toward(to, share).plus(outward.times(mm))) }
  }

  places
}

// Whether a place is clear of rock and streaks.
fn Replay.open_air(self, places: [Vector]) -> List<Vector> {
  places.filter(place => {
    patch =
      [(-0.5, -0.5), (0.5, -0.5), (0.5, 0.5), (-0.5, 0.5)].map(((x, y)) => place.plus(Vector(x, y)))
    overlap.depth(patch, @run.world.hill, any_rock) == 0.0
      and @run.streaks.all(streak => streak.distance(place) > streak_radius + slack)
  })
}

// Nothing near the stone is as pale as its rim, and no part of it is as dark as the cave.
fn is_rim(color: TestColor) -> Bool { min(color.r, min(color.g, color.b)) > 225 }
fn is_cave(color: TestColor) -> Bool { max(color.r, max(color.g, color.b)) < 120 }

fn Replay.expect_outline(self) {
  for place in @ring(-slack) { expect is_rim(@color_at(place)) }
  for place in @ring(slack) { expect not is_rim(@color_at(place)) }
}

// The stone is carving talc, being ground, boring, spinning on a wall, hanging from a roof, in a
// drain, and climbing. The last is a stone that was chosen.
const moments: List<(Course, Turn, Int, (Int, Int))> = [
  (Course(:first_scratch), :right, 10, wide),
  (Course(:first_scratch), :right, 120, tall),
  (Course(:like_for_like), :right, 50, wide),
  (Course(:long_jump), :left, 60, tall),
  (Course(:overhang), :right, 65, wide),
  (Course(:mill), :right, 88, tall),
  (Course(:harder_than_the_hill), :right, 45, wide),
  (Course(:assay, stone: :topaz), :right, 40, tall),
]

test "every kind of stone is drawn within half a millimeter of its outline, while it moves" {
  set_time_limit(600s)
  (course, turn, frames, window) = each(moments)
  var replay = Replay(course, window)
  replay.tab.key_down(turn.name)
  replay.play(turn, frames)
  expect replay.run.world.body.spin.abs() > 1.0
  replay.expect_outline()

  // A pause lets the dust settle, and then whatever isn't rock or cave has to be the stone.
  replay.tab.press("escape")
  replay.play(none, 7)
  replay.expect_outline()
  for tip in replay.run.world.outline() {
    expect not is_cave(replay.color_at(replay.run.position().toward(tip, 0.8)))
  }

  outside = replay.open_air(replay.ring(slack) + replay.ring(3.0))
  expect outside.size > 144
  for place in outside { expect is_cave(replay.color_at(place)) }
}

test "the view jumps with a stone that's taken back, which is drawn as worn as it had become" {
  set_time_limit(600s)
  var replay = Replay(Course(:first_scratch), wide)
  replay.tab.key_down("right")
  replay.play(:right, 120)
  replay.tab.press("z")
  replay.run.take_back()
  expect replay.run.percent_kept() == 94 and replay.camera.distance(replay.run.position()) > 720.0

  // The view is on the stone at once, and follows it from there.
  replay.camera = replay.run.position()
  replay.expect_outline()
  replay.play(:right, 3)
  replay.expect_outline()
}
