// Some gaps admit only a worn stone. These are all the gaps in all the caverns.
import ./cavern { Cavern, Offer }
import ./caverns { CavernName }
import ./crystal { Crystal }
import ./handling { Turn }
import ./helpers/courses { Course }
import ./helpers/firm_rock { step_clear_of_rock }
import ./length { to_mm }
import ./mineral { Mineral }
import ./overlap
import ./run { Run }
import ./surface { Cells }
import ./vector { Vector }

// A stone that's put at `mouth` and given `turn` heads for `middle`. There the gap is `width`
// millimeters wide, and leads `heading` degrees clockwise from the right.
data Gap {
  cavern: CavernName,
  width: F64,
  middle: Vector,
  heading: F64,
  mouth: Vector,
  turn: Turn = :right,
  walls: Mineral = :topaz,
  // Where there's a choice, this is the stone whose road it's on.
  stone: Mineral? = none,
}

const passable: List<Gap> = [
  Gap {
    cavern: :first_scratch,
    width: 66.0,
    middle: Vector(6280.0, 1514.0),
    heading: 6.0,
    mouth: Vector(6030.0, 1463.0),
    walls: :quartz,
  },
  Gap {
    cavern: :like_for_like,
    width: 69.0,
    middle: Vector(3450.0, 2633.0),
    heading: 5.0,
    mouth: Vector(3200.0, 2586.0),
  },
  Gap {
    cavern: :long_jump,
    width: 60.0,
    middle: Vector(5130.0, 2020.0),
    heading: 3.0,
    mouth: Vector(4830.0, 1972.0),
  },
  Gap {
    cavern: :overhang,
    width: 67.0,
    middle: Vector(2010.0, 2100.0),
    heading: 175.0,
    mouth: Vector(2300.0, 2045.0),
    turn: :left,
  },
  drain(84.0, Vector(1900.0, 1075.0)),
  drain(70.0, Vector(3000.0, 1910.0)),
  drain(59.0, Vector(1400.0, 2710.0)),
  Gap {
    cavern: :parting,
    width: 63.0,
    middle: Vector(600.0, 1943.0),
    heading: 173.0,
    mouth: Vector(1100.0, 1855.0),
    turn: :left,
    stone: :fluorite,
  },
  Gap {
    cavern: :parting,
    width: 66.0,
    middle: Vector(4990.0, 1948.0),
    heading: 173.0,
    mouth: Vector(5300.0, 1885.0),
    turn: :left,
    stone: :quartz,
  },
  Gap {
    cavern: :sieve,
    width: 63.0,
    middle: Vector(1380.0, 1952.0),
    heading: 6.0,
    mouth: Vector(1100.0, 1895.0),
    walls: :quartz,
    stone: :fluorite,
  },
  last_mesh_hole(2680.0),
  last_mesh_hole(2970.0),
  Gap {
    cavern: :assay,
    width: 67.0,
    middle: Vector(1410.0, 1660.0),
    heading: 174.0,
    mouth: Vector(1700.0, 1605.0),
    turn: :left,
  },
  Gap {
    cavern: :assay,
    width: 68.0,
    middle: Vector(4840.0, 2148.0),
    heading: 2.0,
    mouth: Vector(4550.0, 2112.0),
    stone: :quartz,
  },
]

// Nothing wears the sixth cavern's topaz, so it never fits this one.
const crack = Gap {
  cavern: :harder_than_the_hill,
  width: 51.0,
  middle: Vector(2050.0, 917.0),
  heading: 1.0,
  mouth: Vector(1700.0, 880.0),
}

fn drain(width: F64, middle: Vector) -> Gap {
  Gap { cavern: :mill, width, middle, heading: 90.0, mouth: middle.minus(Vector(0.0, 250.0)) }
}

// A quartz can carve the three meshes above this one, so their holes aren't gaps.
fn last_mesh_hole(x: F64) -> Gap {
  Gap {
    cavern: :sieve,
    width: 54.0,
    middle: Vector(x, 2710.0),
    heading: 90.0,
    mouth: Vector(x, 2560.0),
    walls: :quartz,
  }
}

fn Gap.onward(self) -> Vector { Vector.from_angle(@heading.to_radians()) }
fn Gap.across(self) -> Vector { @onward().turned() }

// Drives a fresh stone at a gap for half a minute, and gives it as it was on passing the middle.
fn Gap.admitted(self, stone: Mineral) -> Crystal? {
  var run = Run(Cavern { ..@cavern.plan(), start: @mouth }, Offer { ..@cavern.softest(), stone })
  while not run.is_over() and run.tenths() < 300 {
    step_clear_of_rock(edit run, @turn)
    offset = run.position().minus(@middle)
    if offset.length() < @width and offset.dot(@onward()) > 0.0 { return run.world.stone }
  }

  expect run.trail().any(point => point.distance(@middle) < @mouth.distance(@middle))
  none
}

test "each gap has its width, and walls that none of its cavern's stones can carve" {
  gap = each(passable + [crack])
  hill = gap.cavern.plan().untouched_rock()
  tips = surface.facets(hill, Cells.around(gap.middle, 50.0)).map(facet => facet.from)
  one_wall = tips.filter(tip => gap.across().dot(tip.at.minus(gap.middle)) > 0.0)
  other_wall = tips.filter(tip => not one_wall.has(tip))
  widths = one_wall.flat_map(tip => other_wall.map(other => other.at.distance(tip.at)))
  expect widths.min()?.round() == gap.width
  expect tips.all(tip => hill.grains[tip.arm.grain] == gap.walls)
  expect gap.cavern.plan().offers.all(offer => gap.walls.hardness >= offer.stone.hardness)
}

// The Mill's first drain is the nearest thing to a fit. It's too tight by only 0.7 mm a side.
test "a fresh stone doesn't fit a gap, at any angle or any place across it" {
  set_time_limit(180s)
  gap = each(passable + [crack])
  run = Course(gap.cavern).start()
  for degrees in 0..360 by 3 {
    // Any further from the middle, and even the shortest spoke would be in a wall.
    for mm in -10..=10 {
      hub = gap.middle.plus(gap.across().times(F64(mm)))
      outline = run.world.stone.outline(hub, F64(degrees).to_radians())
      expect overlap.depth(outline, run.world.hill, gap.walls) > 0.5
    }
  }
}

test "a gap admits its cavern's stone once that's worn to fit" {
  set_time_limit(180s)
  gap = each(passable)
  stone = gap.admitted(Course(gap.cavern, stone: gap.stone).stone)
    else panic("the stone never got through")
  expect stone.share_kept() < 1.0
  expect any i in 0..36 {
    to_mm(stone.spokes[i]) + to_mm(stone.spokes[i + 36]) <= gap.width + 0.5
  }
}

test "a gap never admits a stone of the same cut that its walls can't wear" {
  set_time_limit(180s)
  gap = each(passable + [crack])
  expect gap.admitted(gap.walls) is none
}
