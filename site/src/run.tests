import random
import ./cavern { Sign, signs_for }
import ./cuts { Cut }
import ./helpers/courses { Course, all_courses, roll }
import ./helpers/firm_rock { allowed_overlap, firm_overlap, step_clear_of_rock }
import ./helpers/routes { play, scenic_route }
import ./layer { hollow }
import ./mineral { Mineral, any_rock }
import ./surface

fn corridor(floor: Mineral, cut: Cut, exit: Vector, stone: Mineral = :calcite) -> Run {
  offer = Offer { stone, par_seconds: 5, par_percent: 90 }
  cavern = Cavern {
    title: "Corridor",
    offers: [offer],
    cut,
    width: 1400,
    height: 500,
    bedrock: floor,
    layers: [hollow([(100, 100), (1300, 100), (1300, 400), (100, 400)])],
    start: Vector(200.0, 348.0),
    exit,
    glowworms: [Vector(600.0, 350.0), Vector(600.0, 150.0)],
    signs: [Sign(200, 350, "Go right.")] + signs_for(:topaz, [(200, 348, "You're the hardest.")]),
  }

  Run(cavern, offer)
}

test "the clock runs from the first turn to the exit" {
  var run = corridor(:calcite, cuts.burr, Vector(1200.0, 350.0))
  roll(edit run, :coast, 2s)
  expect run.stage == :waiting and run.tenths() == 0 and run.nearest_sign() == "Go right."
  roll(edit run, :right, 1s)
  roll(edit run, :coast, 1s)
  expect run.stage == :rolling and run.tenths() == 20
  roll(edit run, :right, 20s)
  expect run.stage == :finished and run.tenths() < 70 and run.nearest_sign() is none
  expect run.glowworms_left == [Vector(600.0, 150.0)] and run.percent_kept() == 100
  expect run.streaks.is_empty()
}

test "a sign is shown only to its own stones, and doesn't hide one that's further off" {
  (stone, text) = each((Mineral.quartz, "Go right."), (Mineral.topaz, "You're the hardest."))
  expect corridor(:topaz, cuts.burr, Vector {}, stone: stone).nearest_sign() == text
}

test "a stone that's ground for too long turns to dust" {
  var run = corridor(:topaz, List.filled_by(72, i => (i, 14.0)), Vector {})
  roll(edit run, :left, 60s)
  expect run.stage == :dust and run.percent_kept() < 90
  expect run.streaks.any(streak => streak.y.is_near(403.5, 1.0))
}

// test/sounds.py listens to these two runs, and relies on what's met in them.
test "the first cavern's first glowworm is found at 2.4 seconds" {
  var run = Course(:first_scratch).start()
  while run.glowworms_found() == 0 and run.tenths() < 40 { _ = run.step(:right) }
  expect run.tenths() == 24
}

test "the long jump's first two seconds are all grinding" {
  run = Course(:long_jump).after(:right, 2s)
  expect run.last_touched.keys() == [:quartz]
  expect run.glowworms_found() == 0 and run.percent_kept() == 96
}

const quartz = Course(:assay, stone: :quartz)

test "taking back returns the stone to its pose of five seconds ago, and it goes on as it did" {
  var run = quartz.after(:left, 12s)
  expect run.is_touching(:quartz)
  run.take_back()
  expect run.world.pose() == quartz.after(:left, 7s).world.pose()
    and run.trail() == quartz.after(:left, 7s).trail()
  expect run.tenths() == 120 and not run.is_touching(:quartz)
  expect run.glowworms_found() == 1 and quartz.after(:left, 7s).glowworms_found() == 0
  roll(edit run, :left, 3s)
  expect run.world.pose() == quartz.after(:left, 10s).world.pose()
  expect run.tenths() == 150 and run.glowworms_found() == 1
}

test "each taking back goes five seconds further along the way, as far as the start" {
  var run = quartz.after(:left, 12s)
  for time in [7s, 2s, 0s, 0s] {
    run.take_back()
    expect run.world.pose() == quartz.after(:left, time).world.pose() and run.tenths() == 120
  }

  expect run.world.body == Body { position: Vector(6000.0, 697.0) }
  roll(edit run, :coast, 1s)
  expect run.tenths() == 130
}

test "what's been taken back is no longer part of the way" {
  var run = quartz.after(:left, 12s)
  run.take_back()
  roll(edit run, :left, 2s)
  run.take_back()
  expect run.world.pose() == quartz.after(:left, 4s).world.pose() and run.tenths() == 140
}

test "nothing is taken back before the first turn, after the finish or from dust" {
  var waiting = corridor(:calcite, cuts.burr, Vector(1200.0, 350.0))
  var finished = copy waiting
  var dust = corridor(:topaz, List.filled_by(72, i => (i, 14.0)), Vector {})
  roll(edit waiting, :coast, 1s)
  roll(edit finished, :right, 20s)
  roll(edit dust, :left, 60s)
  for (stage, before) in [
    (Stage.waiting, waiting),
    (Stage.finished, finished),
    (Stage.dust, dust),
  ] {
    var run = copy before
    run.take_back()
    expect run == before and run.stage == stage
  }
}

test "taking back leaves the stone worn, and the hill scarred" {
  var run = Course(:first_scratch).after(:right, 7s)
  earlier = copy run
  roll(edit run, :right, 5s)
  later = copy run
  expect later.percent_kept() < earlier.percent_kept() and later.world.hill != earlier.world.hill
  run.take_back()
  expect run.world.pose() == earlier.world.pose()
  expect run.world.stone == later.world.stone and run.world.hill == later.world.hill
  expect run.streaks == later.streaks
}

// The Assay's topaz hangs from the roof from about 4 seconds until 11.
test "a stone that's taken back to a roof is clinging to it, and can go on across" {
  set_time_limit(180s)
  var run = play(Course(:assay, stone: :topaz), [(:right, :clock(each(9..16)))])
  run.take_back()
  expect run.position().y < 400.0 and run.world.pose().hold.y < 0.0
  while run.position().x > 2100.0 {
    step_clear_of_rock(edit run, :right)
    expect run.position().y < 700.0 and run.tenths() < 600
  }
}

// `places` is a plain model of the way, with the stone's body at each whole second.
test "in aimless play, taking back never puts the stone in firm rock or a jump in its trail" {
  set_time_limit(180s)
  course = each(all_courses())
  var run = course.start(), rng = random.new(u64(Int(course.name) * 10 + course.stone.hardness))
  var places: List<Body> = [run.world.body]
  for _ in 0..12 {
    turn = [Turn.left, Turn.right][rng.below(2)]
    for _ in 0..1 + rng.below(8) {
      for _ in 0..steps_per_second { step_clear_of_rock(edit run, turn) }
      places.push(run.world.body)
    }

    if run.is_over() { break }
    for _ in 0..rng.below(3) {
      run.take_back()
      places.truncate(max(1, places.size - 5))
      expect run.world.body == places.last() and firm_overlap(run.world) < allowed_overlap
    }
  }

  line = run.trail() + [run.position()]
  expect line[0] == run.cavern.start
  for i in 1..line.size { expect line[i].distance(line[i - 1]) < 35.0 }
}

// Taking back can bring a stone that's all but dust to a place that only a fresh one could reach.
test "the smallest stone stays in the hill, wherever it's taken back to" {
  set_time_limit(300s)
  course = each(all_courses())
  fresh = play(course, scenic_route(course))
  pebble = Crystal(course.stone, List.filled_by(72, spoke => (spoke, 12.5)))
  for step in 0..fresh.way.size by steps_per_second / 2 {
    var world = World(pebble, fresh.world.hill, fresh.cavern.start)
    world.return_to(fresh.way.at(step))
    for _ in 0..steps_per_second {
      _ = world.step(:coast)
      expect not surface.is_solid(world.hill, world.body.position, any_rock)
    }
  }
}
