import ./layer { block, hollow }
import ./quarry

const middle = Cells.around(Vector(200.0, 200.0), 50.0)

test "a slope comes out of the grid as straight as it went in" {
  drop = each(0, 3, 57, 200, -131, 900)
  air = hollow([(-300, -2000), (700, -2000), (700, 202 + drop), (-300, 202 - drop)])
  slope = facets(quarry.build(400, 400, :quartz, [air]), middle)
  upward = Vector(F64(drop), -500.0).unit()
  expect slope.size >= 20
  for facet in slope {
    expect facet.from.at.minus(Vector(200.0, 202.0)).dot(upward).abs() < 0.02
    expect facet.normal().dot(upward) > 0.999
  }
}

test "carving away talc uncovers the quartz under it, just where it was" {
  air = hollow([(-300, -300), (700, -300), (700, 187), (-300, 187)])
  var hill = quarry.build(400, 400, :quartz, [
    block(:talc, [(-99, 0), (499, 0), (499, 203), (-99, 203)]),
    air,
  ])
  for grain in 0..hill.grains.size {
    while hill.grains[grain] == :talc { hill.carve(Arm { grain, side: :up }, 1_000_000) }
  }

  expect facets(hill, middle).map(facet => facet.from.at.y.round_to(1)) == List.filled(21, 203.0)
}

test "the solid parts of the cells add up to the area of a block" {
  air = hollow([(-300, -300), (700, -300), (700, 700), (-300, 700)])
  hill = quarry.build(400, 400, :quartz, [
    air,
    block(:talc, [(161, 172), (241, 172), (241, 232), (161, 232)]),
  ])
  var area = 0.0
  for row in middle.top..middle.bottom {
    for column in middle.left..middle.right {
      part = solid_part(hill, column, row, solid_corners(hill, column, row, any_rock))
      for i, point in part { area += point.cross(part[(i + 1) % part.size]) / 2.0 }
    }
  }

  // Each corner loses a sixth of a 24 mm square to its curve, and a 27th more to the curve's being
  // three straight pieces.
  expect area.is_near(80.0 * 60.0 - 4.0 * (576.0 / 6.0 + 576.0 / 27.0), 15.0)
}
