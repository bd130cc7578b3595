// Measures how far the drawn stone and the drawn rock are inside each other, by plain geometry.
// It's the judge of the contact search, so it must never use contact.stet.
import ./layer { Layer, hollow }
import ./mineral { Mineral }
import ./quarry
import ./rock { Rock, spacing }
import ./surface { Cells, Facet }
import ./vector { Vector }

// A point of the stone that's `depth` millimeters inside the rock, or the other way round.
pub data Intrusion { at: Vector, depth: F64 }

// Minerals that are softer than `softest` count as air.
pub fn intrusions(outline: [Vector], hill: Rock, softest: Mineral) -> List<Intrusion> {
  cells = cells_under(outline)
  facets = surface.facets(hill, cells, softest: softest)
  var found = List<Intrusion>()
  for at in grain_centers(hill, cells, softest) + facets.map(facet => facet.from.at) {
    if is_inside(outline, at) {
      found.push(Intrusion { at, depth: distance_to_edge(outline, at) })
    }
  }

  for at in outline {
    if is_in_rock(hill, at, softest) {
      found.push(Intrusion { at, depth: distance_to(facets, at) })
    }
  }

  found
}

pub fn depth(outline: [Vector], hill: Rock, softest: Mineral) -> F64 {
  intrusions(outline, hill, softest).map(intrusion => intrusion.depth).max() else 0.0
}

// How far the stone is from the rock, along the line from its hub to a point of its outline. That
// counts a corner that has gone right through a sliver. It may be infinite past 10 mm.
pub fn clearance(hub: Vector, point: Vector, hill: Rock, softest: Mineral) -> F64 {
  if is_in_rock(hill, point, softest) { return 0.0 }
  cells = Cells.around(hub.toward(point, 0.5), hub.distance(point) / 2.0 + 10.0)
  facets = surface.facets(hill, cells, softest: softest)
  var least = distance_to(facets, point)
  for facet in facets {
    (from, to) = (facet.from.at, facet.to.at)
    if separates(hub, point, from, to) and separates(from, to, hub, point) { return 0.0 }
    least = min(least, distance_to_line(hub, point, from))
  }

  least
}

// Whether the line through `from` and `to` passes between two points.
fn separates(from: Vector, to: Vector, one: Vector, other: Vector) -> Bool {
  along = to.minus(from)
  along.cross(one.minus(from)) * along.cross(other.minus(from)) < 0.0
}

pub fn is_inside(polygon: [Vector], point: Vector) -> Bool {
  var crossings = 0
  for i, from in polygon {
    to = polygon[(i + 1) % polygon.size]
    if (from.y > point.y) == (to.y > point.y) { continue }
    if from.toward(to, (point.y - from.y) / (to.y - from.y)).x > point.x { crossings += 1 }
  }

  crossings % 2 == 1
}

pub fn distance_to_edge(polygon: [Vector], point: Vector) -> F64 {
  var least = F64.infinity()
  for i, from in polygon {
    least = min(least, distance_to_line(from, polygon[(i + 1) % polygon.size], point))
  }

  least
}

fn distance_to(facets: [Facet], point: Vector) -> F64 {
  facets.map(facet => distance_to_line(facet.from.at, facet.to.at, point)).min() else F64.infinity()
}

fn distance_to_line(from: Vector, to: Vector, point: Vector) -> F64 {
  along = to.minus(from)
  if along == Vector {} { return point.distance(from) }
  point.distance(from.toward(to, (point.minus(from).dot(along) / along.dot(along)).clamp(0.0, 1.0)))
}

fn is_in_rock(hill: Rock, point: Vector, softest: Mineral) -> Bool {
  (column, row) = (cell_at(point.x), cell_at(point.y))
  solid = surface.solid_corners(hill, column, row, softest)
  solid != 0 and is_inside(surface.solid_part(hill, column, row, solid), point)
}

fn grain_centers(hill: Rock, cells: Cells, softest: Mineral) -> List<Vector> {
  var centers = List<Vector>()
  for row in cells.top..=cells.bottom {
    for column in cells.left..=cells.right {
      ground = hill.grains[hill.grain_at(column, row)] else continue
      if ground.hardness < softest.hardness { continue }
      centers.push(Vector(F64(column * spacing), F64(row * spacing)))
    }
  }

  centers
}

fn cells_under(outline: [Vector]) -> Cells {
  (columns, rows) = (outline.map(point => cell_at(point.x)), outline.map(point => cell_at(point.y)))
  Cells {
    left: columns.min() else 0,
    top: rows.min() else 0,
    right: (columns.max() else 0) + 1,
    bottom: (rows.max() else 0) + 1,
  }
}

fn cell_at(mm: F64) -> Int {
  (mm / F64(spacing)).floor().to_int() else panic("a place is finite")
}

fn square(left: F64, top: F64, side: F64) -> List<Vector> {
  [(0.0, 0.0), (side, 0.0), (side, side), (0.0, side)].map(((x, y)) => Vector(left + x, top + y))
}

test "depth is measured for a corner in the rock, and for rock that's between corners" {
  air = hollow([(-300, -300), (700, -300), (700, 700), (-300, 700)])
  post = Layer { mineral: :calcite, outline: square(98.0, 102.0, 24.0) }
  hill = quarry.build(200, 200, :quartz, [air, post])

  expect depth(square(80.0, 41.0, 60.0), hill, :talc) == 0.0
  expect depth(square(80.0, 44.0, 60.0), hill, :calcite).is_near(2.0, 0.02)
  expect depth(square(80.0, 44.0, 60.0), hill, :fluorite) == 0.0
  needle = [Vector(111.0, 60.0), Vector(113.0, 60.0), Vector(112.0, 105.0)]
  expect depth(needle, hill, :talc).is_near(3.0, 0.02)
}
