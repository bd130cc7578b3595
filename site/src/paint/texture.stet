// Each mineral has the pattern of its own crystal habit, so that color isn't the only way to tell
// them apart: leaves of talc, rhombs of calcite, cubes of fluorite, shards of quartz and columns of
// topaz.
import browser
import ../mineral { Mineral }
import ../vector { Vector }
import ./pen { Pen, fill_polygon, noise, rock_shade, shade, stroke }

// A grid of faces. `slant` shifts each row sideways, and `jitter` moves each corner at random.
type Lattice { width: F64, height: F64, slant: F64, jitter: F64 }

table lattice_of(mineral: Mineral) -> Lattice {
  :talc     => Lattice { width: 96.0, height: 15.0, slant: 0.9, jitter: 0.8 }
  :calcite  => Lattice { width: 52.0, height: 40.0, slant: -0.45, jitter: 0.06 }
  :fluorite => Lattice { width: 44.0, height: 44.0, slant: 0.0, jitter: 0.0 }
  :quartz   => Lattice { width: 74.0, height: 64.0, slant: 0.58, jitter: 0.62 }
  :topaz    => Lattice { width: 23.0, height: 130.0, slant: 0.16, jitter: 0.6 }
}

pub table lightness_of(mineral: Mineral) -> F64 {
  :talc     => 52.0
  :calcite  => 46.0
  :fluorite => 45.0
  :quartz   => 36.0
  :topaz    => 42.0
}

// Covers the rectangle between two corners, and a little more.
pub fn paint(pen: Pen, mineral: Mineral, from: Vector, to: Vector) {
  lattice = lattice_of(mineral)
  for row in index_at(from.y, lattice.height) - 1..=index_at(to.y, lattice.height) {
    shift = F64(row) * lattice.height * lattice.slant
    for column in index_at(from.x - shift, lattice.width) - 2
        ..=index_at(to.x - shift, lattice.width) + 1 {
      corners = [(0, 0), (1, 0), (1, 1), (0, 1)].map(
        ((right, down)) => lattice.corner(column + right, row + down)
      )
      paint_face(pen, mineral, corners, noise(column + 31, row))
      if mineral == :quartz {
        paint_face(pen, mineral, corners[1..], noise(column, row + 57))
      }
    }
  }
}

fn paint_face(pen: Pen, mineral: Mineral, corners: [Vector], gleam: F64) {
  fill_polygon(pen, corners, rock_shade(mineral, lightness_of(mineral) + 9.0 * gleam * gleam - 3.0))
  stroke(pen, 1.0, shade(mineral, 85.0, opacity: 0.13))
}

fn index_at(place: F64, size: F64) -> Int {
  (place / size).floor().to_int_clamped(-100_000, 100_000)
}

fn Lattice.corner(self, column: Int, row: Int) -> Vector {
  x = (F64(column) + noise(column, row) * @jitter) * @width + F64(row) * @height * @slant
  Vector(x, (F64(row) + noise(row, column + 7) * @jitter) * @height)
}
