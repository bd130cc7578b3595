import ./cavern { Sign, signs_for }
import ./caverns { Course }
import ./cuts { Cut }
import ./layer { hollow }
import ./mineral { Mineral }

fn corridor(floor: Mineral, cut: Cut, exit: Vector, stone: Mineral = :calcite) -> Run {
  offer = Offer { stone, par_seconds: 5, par_percent: 90 }
  cavern = Cavern {
    title: "Corridor",
    offers: [offer],
    cut,
    width: 1400,
    height: 500,
    bedrock: floor,
    layers: [hollow([(100, 100), (1300, 100), (1300, 400), (100, 400)])],
    start: Vector(200.0, 348.0),
    exit,
    glowworms: [Vector(600.0, 350.0), Vector(600.0, 150.0)],
    signs: [Sign(200, 350, "Go right.")] + signs_for(:topaz, [(200, 348, "You're the hardest.")]),
  }

  Run(cavern, offer)
}

fn Run.hold(edit self, turn: Turn, seconds: Int) {
  for _ in 0..seconds * steps_per_second { _ = @step(turn) }
}

test "the clock runs from the first turn to the exit" {
  var run = corridor(:calcite, cuts.burr, Vector(1200.0, 350.0))
  run.hold(:coast, 2)
  expect run.stage == :waiting and run.tenths() == 0 and run.nearest_sign() == "Go right."
  run.hold(:right, 1)
  run.hold(:coast, 1)
  expect run.stage == :rolling and run.tenths() == 20
  run.hold(:right, 20)
  expect run.stage == :finished and run.tenths() < 70 and run.nearest_sign() is none
  expect run.glowworms_left == [Vector(600.0, 150.0)] and run.percent_kept() == 100
  expect run.streaks.is_empty()
}

test "a sign is shown only to its own stones, and doesn't hide one that's further off" {
  (stone, text) = each((Mineral.quartz, "Go right."), (Mineral.topaz, "You're the hardest."))
  expect corridor(:topaz, cuts.burr, Vector {}, stone: stone).nearest_sign() == text
}

test "a stone that's ground for too long turns to dust" {
  var run = corridor(:topaz, List.filled_by(72, i => (i, 14.0)), Vector {})
  run.hold(:left, 60)
  expect run.stage == :dust and run.percent_kept() < 90
  expect run.streaks.any(streak => streak.y.is_near(403.5, 1.0))
}

// test/sounds.py listens to these two runs, and relies on what's met in them.
test "the first cavern's first glowworm is found at 2.4 seconds" {
  var run = Course(:first_scratch).start()
  while run.glowworms_found() == 0 and run.tenths() < 40 { _ = run.step(:right) }
  expect run.tenths() == 24
}

test "the long jump's first two seconds are all grinding" {
  var run = Course(:long_jump).start()
  run.hold(:right, 2)
  expect run.last_touched.keys() == [:quartz]
  expect run.glowworms_found() == 0 and run.percent_kept() == 96
}
