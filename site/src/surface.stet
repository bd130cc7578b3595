// The shape of the rock between its grains, found by marching squares. A cell is the square that
// has a given grain at its top left. Collisions and the picture both get the rock's shape here.
import ./length { to_mm }
import ./mineral { Mineral, any_rock }
import ./rock { Arm, Rock, Side, spacing }
import ./vector { Vector }

// A cell's corners, clockwise. `Side.all[k]` leads from corner k to the next.
const corner_columns = [0, 1, 1, 0]
const corner_rows = [0, 0, 1, 1]

// A cell's `solid_corners`, if it has all four.
pub const all_corners: u8 = 0b1111

// A rectangle of cells, which leaves out the column `right` and the row `bottom`.
pub data Cells { left: Int, top: Int, right: Int, bottom: Int }

// The end of an arm.
pub data Tip { arm: Arm, at: Vector }

// A short piece of the surface. Facets go clockwise round the rock.
pub data Facet { from: Tip, to: Tip }

// The direction out of the rock.
pub fn Facet.normal(self) -> Vector { @from.at.minus(@to.at).unit().turned() }

// How far a point is in front of the facet's line, which carries on past its ends.
pub fn Facet.height_of(self, point: Vector) -> F64 { point.minus(@from.at).dot(@normal()) }

pub fn Facet.nearest_to(self, point: Vector) -> Vector { point.nearest_between(@from.at, @to.at) }

// A facet that joins two minerals is all of the softer one, as the rock behind it is.
pub fn Facet.mineral(self, hill: Rock) -> Mineral {
  (first, last) = (@from.mineral(hill), @to.mineral(hill))
  if last.against(first) == :softer { last } else { first }
}

// The arm that's met at a point, which is the nearer of those that are of the facet's mineral.
pub fn Facet.arm_at(self, hill: Rock, point: Vector) -> Arm {
  match @to.mineral(hill).against(@from.mineral(hill)) {
    :softer => @to.arm
    :equal if point.distance(@to.at) < point.distance(@from.at) => @to.arm
    else => @from.arm
  }
}

fn Tip.mineral(self, hill: Rock) -> Mineral {
  hill.grains[@arm.grain] else panic("only a solid grain has a tip")
}

pub fn Cells.around(center: Vector, radius: F64) -> Cells {
  Cells {
    left: cell_at(center.x - radius),
    top: cell_at(center.y - radius),
    right: cell_at(center.x + radius) + 1,
    bottom: cell_at(center.y + radius) + 1,
  }
}

fn cell_at(mm: F64) -> Int {
  (mm / F64(spacing)).floor().to_int_clamped(-1_000_000, 1_000_000)
}

// A bit for each of a cell's corners whose grain is at least as hard as `softest`.
pub fn solid_corners(hill: Rock, column: Int, row: Int, softest: Mineral) -> u8 {
  var solid: u8 = 0
  for corner in 0..4 { solid |= corner_bit(hill, column, row, corner, softest) }
  solid
}

fn corner_bit(hill: Rock, column: Int, row: Int, corner: Int, softest: Mineral) -> u8 {
  grain = hill.grain_at(column + corner_columns[corner], row + corner_rows[corner])
  is_solid = hill.grains[grain] is some(found) and found.hardness >= softest.hardness
  if is_solid { u8(1) << corner } else { 0 }
}

fn has_corner(solid: u8, corner: Int) -> Bool { (solid >> (corner % 4)) & 1 == 1 }

// The surface in some cells. Minerals that are softer than `softest` count as air.
pub fn facets(hill: Rock, cells: Cells, softest: Mineral = any_rock) -> List<Facet> {
  var found = List<Facet>()
  for row in cells.top..cells.bottom {
    var solid = solid_corners(hill, cells.left - 1, row, softest)
    for column in cells.left..cells.right {
      // A cell's left corners are the right ones of the cell before it.
      solid = ((solid & 0b0010) >> 1) | ((solid & 0b0100) << 1)
      solid |= corner_bit(hill, column, row, 1, softest) | corner_bit(hill, column, row, 2, softest)
      if solid == 0 or solid == all_corners { continue }
      for corner in 0..4 {
        if not has_corner(solid, corner) or has_corner(solid, corner + 1) { continue }
        var last_air = corner + 1
        while not has_corner(solid, last_air + 1) { last_air += 1 }
        found.push(Facet {
          from: crossing(hill, column, row, solid, corner),
          to: crossing(hill, column, row, solid, last_air % 4),
        })
      }
    }
  }

  found
}

// Whether a point is in rock that's at least as hard as `softest`. A cell's solid part is convex.
pub fn is_solid(hill: Rock, point: Vector, softest: Mineral) -> Bool {
  cell = Cells.around(point, 0.0)
  solid_corners(hill, cell.left, cell.top, softest) != 0
    and facets(hill, cell, softest: softest).all(facet => facet.height_of(point) <= 0.0)
}

// The facets that wear has made or moved.
pub fn scars(hill: Rock, untouched: Rock) -> List<Facet> {
  var found = List<Facet>()
  for grain, arms in hill.arms {
    if untouched.arms.get(grain) == arms { continue }
    (column, row) = hill.place_of(grain)
    cells = Cells { left: column - 1, top: row - 1, right: column + 1, bottom: row + 1 }
    before = facets(untouched, cells)
    found.append(facets(hill, cells).filter(facet => not before.has(facet)))
  }

  found
}

// The solid part of one cell, as a clockwise polygon.
pub fn solid_part(hill: Rock, column: Int, row: Int, solid: u8) -> List<Vector> {
  var polygon = List<Vector>()
  for corner in 0..4 {
    if has_corner(solid, corner) { polygon.push(corner_position(column, row, corner)) }
    if has_corner(solid, corner) != has_corner(solid, corner + 1) {
      polygon.push(crossing(hill, column, row, solid, corner).at)
    }
  }

  polygon
}

// Where the surface passes between a corner and the next, just one of which is solid.
fn crossing(hill: Rock, column: Int, row: Int, solid: u8, corner: Int) -> Tip {
  next = (corner + 1) % 4
  (inside, outside, side) = if has_corner(solid, corner) {
    (corner, next, Side.all[corner])
  } else {
    (next, corner, Side.all[(corner + 2) % 4])
  }

  arm = Arm {
    grain: hill.grain_at(column + corner_columns[inside], row + corner_rows[inside]),
    side,
  }

  share = to_mm(hill.reach(arm)) / F64(spacing)
  Tip {
    arm,
    at: corner_position(column, row, inside).toward(corner_position(column, row, outside), share),
  }
}

fn corner_position(column: Int, row: Int, corner: Int) -> Vector {
  Vector(F64(column + corner_columns[corner]), F64(row + corner_rows[corner])).times(F64(spacing))
}
