import ./cuts
import ./overlap

fn square() -> Crystal {
  Crystal(:fluorite, [(0, 40.0), (18, 40.0), (36, 40.0), (54, 40.0)])
}

test "a cut has straight faces between its points" {
  for tip in square().outline(Vector {}, 0.0) {
    expect (tip.x.abs() + tip.y.abs()).is_near(40.0, 1e-5)
  }
}

test "the outline follows the stone as it moves and turns clockwise" {
  tip = square().outline(Vector(100.0, 200.0), tau / 4.0)[0]
  expect tip.distance(Vector(100.0, 240.0)) < 1e-9
}

test "grinding moves the outline, and leaves the first one" {
  var stone = square()
  stone.grind(0, 500_000)
  expect stone.outline(Vector {}, 0.0)[0] == Vector(39.5, 0.0)
  expect stone.first_outline(Vector {}, 0.0)[0] == Vector(40.0, 0.0)
}

test "a stone that's ground round has no bite, and the area of its circle" {
  var stone = square()
  for spoke in 0..spoke_count {
    while stone.spokes[spoke] > 20_000_000 { stone.grind(spoke, 10_000) }
  }

  expect stone.bite() == 0.0
  expect stone.share_kept().is_near(math.pi * 400.0 / 3200.0, 0.002)
}

test "every cut starts whole and sharp" {
  stone = Crystal(:quartz, each(cuts.burr, cuts.dogtooth, cuts.cluster))
  expect stone.bite() == 1.0 and stone.share_kept() == 1.0
}

test "however it's ground and turned, the outline stays inside the one before" (
  scrapes: List<(Spoke, Loss)>,
  degrees: i16,
) {
  var stone = Crystal(:fluorite, cuts.burr)
  (hub, angle) = (Vector(300.0, 200.0), F64(degrees).to_radians())
  for (spoke, loss) in scrapes {
    before = stone.outline(hub, angle)
    stone.grind(spoke, loss)
    for i, tip in stone.outline(hub, angle) {
      expect tip.distance(hub).is_near(F64(stone.spokes[i]) / 1e6, 1e-9)
      expect overlap.is_inside(before, tip) or overlap.distance_to_edge(before, tip) < 1e-9
    }
  }
}
