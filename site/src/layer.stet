// A cavern is described as layers, each of which is painted over the ones before it.
import random
import ./mineral { Mineral }
import ./vector { Vector }

// A layer with no mineral is air.
pub data Layer { mineral: Mineral?, outline: List<Vector> }

// A body of mineral with a ragged border, to lay down before the caves are hollowed out.
pub fn vein(mineral: Mineral, corners: [(Int, Int)]) -> Layer {
  Layer { mineral, outline: ragged(points_of(corners + [corners[0]]), 46.0, 15.0) }
}

// A vein that follows a line from left to right, and comes to a point beyond each end of it.
pub fn stratum(mineral: Mineral, line: [(Int, Int)], above: Int, below: Int) -> Layer {
  (first, last) = (line[0], line[line.size - 1])
  top = line.map(((x, y)) => (x, y - above))
  bottom = line.reversed().map(((x, y)) => (x, y + below))
  vein(mineral, [(first.0 - 2 * above, first.1)] + top + [(last.0 + 2 * above, last.1)] + bottom)
}

// A smooth body of mineral, to stand inside a cave.
pub fn block(mineral: Mineral, corners: [(Int, Int)]) -> Layer {
  Layer { mineral, outline: rounded(points_of(corners), corners.size, 24.0) }
}

// A smooth cave. Each corner becomes a curve that starts up to `curve` millimeters before it.
pub fn hollow(corners: [(Int, Int)], curve: F64 = 40.0) -> Layer {
  Layer { mineral: none, outline: rounded(points_of(corners), corners.size, curve) }
}

// A cave with a smooth floor, and a ragged roof about `headroom` millimeters above it.
pub fn gallery(floor: [(Int, Int)], headroom: Int) -> Layer {
  roof = points_of(floor.reversed().map(((x, y)) => (x, y - headroom)))
  corners = points_of(floor) + ragged(roof, 44.0, 38.0)
  Layer { mineral: none, outline: rounded(corners, floor.size, 110.0) }
}

fn points_of(corners: [(Int, Int)]) -> List<Vector> {
  corners.map(((x, y)) => Vector(F64(x), F64(y)))
}

// Rounds the first `count` of a polygon's corners.
fn rounded(corners: [Vector], count: Int, curve: F64) -> List<Vector> {
  var outline = List<Vector>()
  for i, corner in corners[..count] {
    from = set_back(corner, corners[(i + corners.size - 1) % corners.size], curve)
    to = set_back(corner, corners[(i + 1) % corners.size], curve)
    pieces = (from.distance(to) / 10.0).to_int_clamped(3, 16)
    for piece in 0..=pieces {
      share = F64(piece) / F64(pieces)
      outline.push(from.toward(corner, share).toward(corner.toward(to, share), share))
    }
  }

  outline + corners[count..]
}

// A curve takes no more than half of a side, since the next corner needs the other half.
fn set_back(corner: Vector, neighbor: Vector, curve: F64) -> Vector {
  corner.toward(neighbor, min(0.5, curve / corner.distance(neighbor)))
}

// Breaks a line about every `stride` millimeters, and pushes each break sideways by up to `sway`.
fn ragged(line: [Vector], stride: F64, sway: F64) -> List<Vector> {
  var rng = random.new(7), points = List<Vector>()
  for i in 1..line.size {
    (from, to) = (line[i - 1], line[i])
    sideways = to.minus(from).unit().turned()
    pieces = (from.distance(to) / stride).to_int_clamped(1, 1000)
    points.push(from)
    for piece in 1..pieces {
      push = sideways.times((rng.float() * 2.0 - 1.0) * sway)
      points.push(from.toward(to, F64(piece) / F64(pieces)).plus(push))
    }
  }

  points + [line[line.size - 1]]
}
