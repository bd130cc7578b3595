// What looks solid is solid, and what's been carved away looks open.
import test_tabs { TestColor, css }
import ./handling { Turn }
import ./helpers/courses { Course }
import ./helpers/replay { Replay }
import ./mineral { Mineral }
import ./overlap
import ./paint/pen { hue_of }
import ./rock { Rock }
import ./run { streak_radius }
import ./surface { Cells, Facet }
import ./vector { Vector }

with test_tabs

// Holds a turn, and then pauses until the dust has settled. The last two seconds are watched, so
// their carving is patched into rock that's already painted.
fn carve(course: Course, turn: Turn, seconds: Int) -> Replay {
  var replay = Replay(course, (1280, 720))
  replay.tab.key_down(turn.name)
  replay.play(turn, 10 * seconds, watched: 20)
  replay.tab.press("escape")
  replay.play(none, 7, watched: 7)
  replay
}

// The backdrop's crystals are this much lighter than the dark between them.
fn is_as_dark(one: TestColor, other: TestColor) -> Bool {
  (one.r - other.r).abs() <= 11 and (one.g - other.g).abs() <= 14 and (one.b - other.b).abs() <= 25
}

test "the hole in the sixth cavern's plug has no edge across its mouth" {
  set_time_limit(300s)
  var replay = carve(Course(:harder_than_the_hill), :right, 36)
  expect 5310.0 < replay.run.position().x < 5430.0

  // The calcite's face was at x = 5310.
  for y in 1925..=1990 by 5 {
    (cave, hole) = (Vector(5308.0, F64(y)), Vector(5312.0, F64(y)))
    expect is_as_dark(replay.color_at(hole), replay.color_at(cave))
  }

  replay.tab.press("escape")
  replay.tab.key_up("right")
  replay.tab.key_down("right")
  replay.play(:right, 50)
  expect replay.tab.texts(css(".figure")) == ["0:40.3", "100%", "2"]
}

fn mineral_at(hill: Rock, place: Vector) -> Mineral? {
  Mineral.all.last_where(mineral => surface.is_solid(hill, place, mineral))
}

// A grid with `count` places each way, which goes `reach` millimeters from its center.
fn square_around(center: Vector, reach: F64, count: Int) -> List<Vector> {
  offsets = List.filled_by(count, i => reach * (2.0 * F64(i) / F64(count - 1) - 1.0))
  offsets.flat_map(y => offsets.map(x => center.plus(Vector(x, y))))
}

// Whether a place is all of one mineral, or all air, for a millimeter and a half each way.
fn is_amid(hill: Rock, place: Vector, mineral: Mineral?) -> Bool {
  square_around(place, 1.5, 3).all(near => mineral_at(hill, near) == mineral)
}

// Whether a place is on the screen, and clear of the stone, its streaks and the other lights.
fn Replay.shows(self, place: Vector) -> Bool {
  outline = @run.world.outline()
  (place.x - @camera.x).abs() < 630.0
    and (place.y - @camera.y).abs() < 350.0
    and not overlap.is_inside(outline, place)
    and overlap.distance_to_edge(outline, place) > 1.5
    and @run.streaks.all(streak => streak.distance(place) > streak_radius + 1.5)
    and @run.glowworms_left.all(glowworm => glowworm.distance(place) > 70.0)
    and @run.cavern.exit.distance(place) > 520.0
}

// Up to 200 places, spread over the screen, where there was rock and is now air.
fn Replay.holes(self) -> List<Vector> {
  (hill, untouched) = (@run.world.hill, @run.cavern.untouched_rock())
  var holes = List<Vector>()
  for grain, _ in hill.arms {
    if hill.grains[grain] is not none { continue }
    holes.append(square_around(hill.center_of(grain), 2.0, 2).filter(place => {
      @shows(place) and mineral_at(untouched, place) is not none and is_amid(hill, place, none)
    }))
  }

  holes.chunks(holes.size / 200 + 1).map(neighbors => neighbors[0])
}

// A place that has always been air, and gets as much of the stone's light as `place` does.
fn Replay.cave_like(self, place: Vector, untouched: Rock) -> Vector? {
  hub = @run.position()
  List
    .filled_by(72, i => Vector.from_angle(F64(5 * i).to_radians()))
    .map(direction => hub.plus(direction.times(hub.distance(place))))
    .first_where(other => @shows(other) and is_amid(untouched, other, none))
}

fn hue_and_saturation(color: TestColor) -> (F64, F64) {
  (r, g, b) = (F64(color.r), F64(color.g), F64(color.b))
  (most, least) = (max(r, max(g, b)), min(r, min(g, b)))
  sixths = if most == r {
    (g - b) / (most - least)
  } else if most == g {
    (b - r) / (most - least) + 2.0
  } else {
    (r - g) / (most - least) + 4.0
  }

  ((60.0 * sixths).floor_mod(360.0), (most - least) / (255.0 - (most + least - 255.0).abs()))
}

fn looks_like(color: TestColor, mineral: Mineral) -> Bool {
  hue_and_saturation(color).0.is_near(F64(hue_of(mineral)), 8.0)
    and max(color.r, max(color.g, color.b)) > 65
}

// Between them, these cut every mineral that can be cut, with every kind of stone.
const diggings: List<(Course, Turn, Int)> = [
  (Course(:first_scratch), :left, 30),
  (Course(:first_scratch), :right, 6),
  (Course(:like_for_like), :right, 12),
  (Course(:overhang), :right, 3),
  (Course(:harder_than_the_hill), :right, 36),
  (Course(:parting, stone: :quartz), :right, 10),
]

test "carved air is as dark as the cave, and the rock that's left has its mineral's color" {
  set_time_limit(600s)
  (course, turn, seconds) = each(diggings)
  replay = carve(course, turn, seconds)
  (hill, untouched) = (replay.run.world.hill, replay.run.cavern.untouched_rock())

  var compared = 0
  for hole in replay.holes() {
    cave = replay.cave_like(hole, untouched) else continue
    expect is_as_dark(replay.color_at(hole), replay.color_at(cave))
    compared += 1
  }

  expect compared >= 10
  for place in square_around(replay.run.position(), 110.0, 25).filter(near => replay.shows(near)) {
    mineral = mineral_at(hill, place) else continue
    if is_amid(hill, place, mineral) { expect looks_like(replay.color_at(place), mineral) }
  }
}

test "the backdrop shows through the wide cut in the first cavern's talc" {
  set_time_limit(300s)
  replay = carve(Course(:first_scratch), :left, 30)
  colors =
    replay.holes().map(hole => replay.color_at(hole)).map(color => (color.r, color.g, color.b))
  expect colors.has((11, 13, 24))
  expect colors.has((16, 20, 37)) or colors.has((22, 27, 49))
}

// No untouched rock is as vivid as this.
fn is_marked(color: TestColor) -> Bool { hue_and_saturation(color).1 > 0.7 }

// The place that's `mm` into the rock from a facet's middle.
fn behind(facet: Facet, mm: F64) -> Vector {
  facet.from.at.toward(facet.to.at, 0.5).minus(facet.normal().times(mm))
}

test "each cut face is marked in its mineral's hue, and no other rock is" {
  set_time_limit(600s)
  (course, turn, seconds) = each(diggings)
  replay = carve(course, turn, seconds)
  (hill, untouched) = (replay.run.world.hill, replay.run.cavern.untouched_rock())
  scars = surface.scars(hill, untouched)

  var cut_faces = 0
  for facet in surface.facets(hill, Cells.around(replay.run.position(), 200.0)) {
    mineral = facet.mineral(hill)

    // Some of these will be on a mark's dark scoring.
    places = square_around(behind(facet, 5.0), 1.5, 3)
    if not places.all(place => replay.shows(place) and is_amid(hill, place, mineral)) { continue }
    is_worn = [facet.from.arm, facet.to.arm].any(arm => hill.reach(arm) < untouched.reach(arm))
    is_spared = mineral.hardness >= replay.run.offer.stone.hardness
      or scars.all(scar => scar.from.at.distance(facet.from.at) > 25.0)

    if is_worn {
      expect places.any(place => {
        color = replay.color_at(place)
        is_marked(color) and looks_like(color, mineral)
      })

      cut_faces += 1
    } else if is_spared {
      expect not is_marked(replay.color_at(places[0]))
    }
  }

  expect cut_faces >= 10
}
