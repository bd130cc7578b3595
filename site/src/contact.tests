import ./crystal { Crystal }
import ./cuts
import ./layer { Layer, hollow }
import ./quarry

const sky = hollow([(-300, -300), (700, -300), (700, 202), (-300, 202)])

fn least_gap(stone: Crystal, hub: Vector, angle: F64, hill: Rock) -> F64? {
  find(stone.outline(hub, angle), hub, hill, stone.mineral).map(contact => contact.gap).min()
}

test "the gap to a floor is that of the outline's lowest point, however it's worn" (
  degrees: u16,
  worn: List<u8>,
) {
  var stone = Crystal(:fluorite, cuts.burr)
  for spoke in worn { stone.grind(spoke % 72, 1_000_000) }
  angle = F64(degrees).to_radians()
  tip = stone.outline(Vector {}, angle).max_by(point => point.y) else Vector {}
  lowest = tip.y
  hill = quarry.build(200, 250, :quartz, [sky])

  expect least_gap(stone, Vector(100.0, 197.0 - lowest), angle, hill) is none

  // The search looks ahead along a spoke, so the near miss is a millimeter off in that direction.
  for gap in [tip.unit().y, 0.0, -2.0] {
    // This would bury the hub itself. A run ends in dust long before a stone is that thin.
    if lowest + gap < 0.05 { continue }
    found = least_gap(stone, Vector(100.0, 202.0 - lowest - gap), angle, hill)
    expect found is some(least) and least.is_near(gap, 0.05)
  }
}

test "a spike of rock reaches in between two corners" {
  spike = Layer {
    mineral: :quartz,
    outline: [Vector(100.0, 98.0), Vector(112.0, 210.0), Vector(88.0, 210.0)],
  }

  hill = quarry.build(200, 250, :quartz, [sky, spike])
  stone = Crystal(:fluorite, cuts.burr)

  // This turns spoke 5, a hollow that's 33 mm from the hub, straight down.
  angle = 65.0.to_radians()
  expect least_gap(stone, Vector(100.0, 58.0), angle, hill) is none
  expect least_gap(stone, Vector(100.0, 66.0), angle, hill) is some(gap) and gap < 0.0
}

test "an outline that's worn right to its hub in places still has a true gap" {
  var stone = Crystal(:fluorite, cuts.burr)
  for scrape in 0..100 { stone.grind(scrape % 2, 1_000_000) }
  angle = each(0.0, 88.0).to_radians()
  lowest = stone.outline(Vector {}, angle).map(point => point.y).max() else 0.0
  hill = quarry.build(200, 250, :quartz, [sky])
  expect least_gap(stone, Vector(100.0, 201.0 - lowest), angle, hill)?.round_to(1) == 1.0
}

test "a lip pushes straight at the flank of a corner, unless it's soft enough to give way" {
  mineral = each(Mineral.all)
  ledge = Layer {
    mineral,
    outline: [Vector(99.9, 99.9), Vector(190.0, 99.9), Vector(190.0, 210.0), Vector(99.9, 210.0)],
  }

  // The lower right face of this diamond is beside the lip, and parallel to none of its facets.
  stone = Crystal(:fluorite, [(0, 40.0), (18, 40.0), (36, 40.0), (54, 40.0)])
  hub = Vector(70.0, 86.0)
  hill = quarry.build(200, 250, :quartz, [sky, ledge])
  found = find(stone.outline(hub, 0.1), hub, hill, stone.mineral)
  into_face = Vector.from_angle(0.1 + tau * 5.0 / 8.0)
  expect found.any(contact => contact.normal.distance(into_face) < 1e-3) == (mineral.hardness >= 4)
}
