import random
import ./body { steps_per_second }
import ./contact
import ./handling { Turn }
import ./mineral { Mineral }
import ./overlap
import ./rock { Rock, spacing }
import ./run { Run }
import ./vector { Vector }
import ./world { allowed_overlap, expect_reaches_rock, firm_overlap }

// A cavern, and one of its stones.
pub data Course { name: CavernName, stone: Mineral }

pub fn Course.new(name: CavernName, stone: Mineral? = none) -> Course {
  Course { name, stone: stone else name.softest().stone }
}

pub fn Course.start(self) -> Run {
  cavern = @name.plan()
  offer = cavern.offers.first_where(other => other.stone == @stone) else panic("it isn't offered")
  Run(cavern, offer)
}

pub fn courses_in(name: CavernName) -> List<Course> {
  name.plan().offers.map(offer => Course { name, stone: offer.stone })
}

pub fn all_courses() -> List<Course> { CavernName.all.flat_map(courses_in) }

// A turn to hold until the stone comes near a place, or falls to a depth, or until the clock shows
// so many seconds.
pub type Leg = (Turn, Goal)
pub type Goal = near(Int, Int) | below(Int) | clock(Int) | end

// Plays a route with a person's reactions, which are `lag` steps late.
pub fn play(course: Course, route: [Leg], lag: Int = 30) -> Run {
  var run = course.start()
  for (turn, goal) in route {
    while not run.is_over() and run.tenths() < 900 and not has_reached(run, goal) {
      step_clear_of_rock(edit run, turn)
    }

    for _ in 0..lag { step_clear_of_rock(edit run, turn) }
  }

  run
}

// A corner can pass right through a lip in a tenth of a second, so every step is looked at.
pub fn step_clear_of_rock(edit run: Run, turn: Turn) {
  for touch in run.step(turn) {
    is_carved = touch.ground.hardness < run.offer.stone.hardness
    if not is_carved { expect_reaches_rock(touch, run.world.hill, run.world.body) }
  }

  expect firm_overlap(run.world) < allowed_overlap
}

pub fn has_reached(run: Run, goal: Goal) -> Bool {
  match goal {
    :near(x, y) => run.position().distance(Vector(F64(x), F64(y))) < 110.0
    :below(y) => run.position().y >= F64(y)
    :clock(seconds) => run.tenths() >= seconds * 10
    :end => false
  }
}

// The quickest way through each cavern, for each of its stones.
table fast_route(name: CavernName, stone: Mineral) -> List<Leg> {
  :first_scratch        | _         => [(:right, :end)]
  :like_for_like        | _         => [(:right, :near(3330, 900)), (:left, :near(400, 1500)), (:right, :end)]
  :long_jump            | _         => [(:left, :clock(7)), (:right, :end)]
  :overhang             | _         => [(:left, :end)]
  :mill                 | _         => [(:right, :near(2900, 1750)), (:left, :near(1500, 2560)), (:right, :end)]
  :harder_than_the_hill | _         => [(:right, :near(3950, 480)), (:coast, :clock(30)), (:right, :end)]
  :parting              | :fluorite => [(:right, :below(800)), (:left, :below(2100)), (:right, :end)]
  :parting              | :quartz   => [(:right, :near(5850, 1200)), (:left, :below(2900)), (:right, :end)]
  :parting              | _         => [(:right, :below(900)), (:left, :below(1500)), (:right, :end)]
  :sieve                | :calcite  => [(:left, :below(800)), (:right, :below(2900)), (:left, :end)]
  :sieve                | :fluorite => [(:left, :below(1400)), (:right, :below(2200)), (:left, :end)]
  :sieve                | _         => [(:left, :below(800)), (:right, :near(4100, 1100)), (:left, :end)]
  :assay                | :calcite  => [(:right, :clock(7)), (:left, :below(1900)), (:right, :end)]
  :assay                | :quartz   => [(:left, :below(1600)), (:right, :end)]
  :assay                | _         => [(:right, :near(1850, 600)), (:left, :below(1900)), (:right, :end)]
}

pub fn Course.fast_route(self) -> List<Leg> { fast_route(@name, @stone) }

pub fn Course.scenic_route(self) -> List<Leg> { scenic_route(@name, @stone) }

// A way through that passes every glowworm.
table scenic_route(name: CavernName, stone: Mineral) -> List<Leg> {
  :first_scratch        | _         => [(:left, :near(250, 270)), (:right, :end)]
  :like_for_like        | _         => [(:right, :near(3730, 1300)), (:right, :near(3730, 650)), (:left, :near(400, 1500)), (:right, :end)]
  :long_jump            | _         => [(:left, :clock(7)), (:right, :near(5500, 1410)), (:left, :near(5430, 2030)), (:right, :end)]
  :overhang             | _         => [(:left, :near(4050, 890)), (:right, :near(2450, 950)), (:left, :near(1090, 1700)), (:right, :near(1760, 2120)), (:left, :end)]
  :mill                 | _         => [(:left, :near(1500, 320)), (:coast, :near(1900, 980)), (:right, :near(3530, 1510)), (:coast, :near(3000, 1790)), (:left, :near(850, 2300)), (:coast, :near(1400, 2600)), (:left, :near(1400, 2800)), (:right, :end)]
  :harder_than_the_hill | _         => [(:right, :near(2750, 980)), (:left, :near(2350, 900)), (:right, :end)]
  :parting              | :fluorite => [(:left, :below(2100)), (:right, :below(2900)), (:left, :near(1680, 3180)), (:right, :end)]
  :parting              | :quartz   => [(:left, :below(800)), (:right, :near(5850, 1200)), (:left, :near(1680, 3180)), (:right, :end)]
  :parting              | _         => [(:left, :below(1500)), (:right, :below(2900)), (:left, :near(1680, 3180)), (:right, :end)]
  :sieve                | :calcite  => [(:right, :near(4300, 430)), (:left, :near(1050, 1120)), (:right, :near(4300, 3200)), (:left, :end)]
  :sieve                | :fluorite => [(:right, :near(4300, 430)), (:left, :below(1400)), (:right, :below(2200)), (:left, :below(2900)), (:right, :near(4300, 3200)), (:left, :end)]
  :sieve                | _         => [(:right, :near(4300, 430)), (:left, :near(1050, 1120)), (:right, :near(4100, 1100)), (:left, :below(2900)), (:right, :near(4300, 3200)), (:left, :end)]
  :assay                | :calcite  => [(:right, :clock(7)), (:left, :near(300, 2530)), (:right, :end)]
  :assay                | :quartz   => [(:right, :clock(3)), (:left, :below(1600)), (:right, :below(2400)), (:left, :near(300, 2530)), (:right, :end)]
  :assay                | _         => [(:left, :near(3700, 1160)), (:right, :near(1850, 600)), (:left, :near(300, 2530)), (:right, :end)]
}

// How the quickest route and the scenic one ended before there was any taking back: the tenths of a
// second, the stone that's kept, the glowworms, and how far across the stone was. The physics is
// chaotic, so the least change to a run shows in the last of these.
table endings(name: CavernName, stone: Mineral) -> List<Text> {
  :first_scratch        | _         => ["193 68% 2 6873.699", "224 68% 3 6876.478"]
  :like_for_like        | _         => ["394 75% 2 4075.574", "435 75% 3 4072.469"]
  :long_jump            | _         => ["163 74% 2 6676.371", "218 67% 3 6673.915"]
  :overhang             | _         => ["160 63% 2 525.338", "280 95% 3 526.587"]
  :mill                 | _         => ["217 62% 0 3675.649", "309 59% 3 3674.585"]
  :harder_than_the_hill | _         => ["425 100% 1 5872.571", "442 100% 3 5873.435"]
  :parting              | :fluorite => ["238 55% 0 5877.344", "378 46% 3 5876.929"]
  :parting              | :quartz   => ["301 62% 0 5877.677", "376 58% 3 5876.522"]
  :parting              | _         => ["294 100% 0 5873.408", "517 100% 3 5872.784"]
  :sieve                | :calcite  => ["275 44% 0 496.154", "457 41% 3 497.846"]
  :sieve                | :fluorite => ["234 60% 1 500.064", "503 50% 3 502.995"]
  :sieve                | _         => ["323 100% 0 505.192", "529 100% 3 506.136"]
  :assay                | :calcite  => ["271 60% 2 5978.787", "302 57% 3 5978.266"]
  :assay                | :quartz   => ["352 63% 1 5977.909", "557 55% 3 5979.002"]
  :assay                | _         => ["363 100% 2 5973.195", "497 100% 3 5973.528"]
}

fn ending_of(run: Run) -> Text {
  "{run.tenths()} {run.percent_kept()}% {run.glowworms_found()} {run.position().x.to_fixed(3)}"
}

test "every cavern can be finished, with quick reactions or slow ones" {
  set_time_limit(180s)
  course = each(all_courses())
  expect play(course, course.fast_route(), lag: each(10, 50, 70)).stage == :finished
}

test "every cavern's pars can be met, and its glowworms found" {
  set_time_limit(180s)
  course = each(all_courses())
  fast = play(course, course.fast_route())
  scenic = play(course, course.scenic_route())
  expect fast.stage == :finished and scenic.stage == :finished
  expect fast.tenths() <= fast.offer.par_seconds * 10
  expect max(fast.percent_kept(), scenic.percent_kept()) >= fast.offer.par_percent
  expect scenic.glowworms_found() == 3
  expect [ending_of(fast), ending_of(scenic)] == endings(course.name, course.stone)
}

test "no stone can dig through its cavern's border" {
  course = each(all_courses())
  hill = course.name.plan().untouched_rock()
  for i in 0..max(hill.columns, hill.rows) {
    for (column, row) in [(i, 0), (i, hill.rows - 1), (0, i), (hill.columns - 1, i)] {
      ground = hill.grains[hill.grain_at(column, row)]
      expect ground is some(mineral) and mineral.hardness >= course.stone.hardness
    }
  }
}

test "the stone that passes the first cavern's 66 mm gap has been worn to fit it" {
  stone = play(Course(:first_scratch), Course(:first_scratch).fast_route()).world.stone
  expect every i in 0..36 {
    stone.first_spokes[i] + stone.first_spokes[i + 36] > 66_000_000
  }

  expect any i in 0..36 { stone.spokes[i] + stone.spokes[i + 36] <= 66_500_000 }
}

test "a stone that keeps its corners falls short of the long jump, but can still get out" {
  run = play(Course(:long_jump), [(:right, :end)])
  expect run.trail().any(point => point.x < 4000.0 and point.y > 1800.0)
  expect run.stage == :finished
}

test "a minute of aimless play never gets the stone into rock that it can't carve" {
  set_time_limit(180s)
  var run = each(all_courses()).start(), rng = random.new(each(1, 2))
  turns: List<Turn> = [:left, :coast, :right, :right]
  for _ in 0..60 {
    turn = turns[rng.below(turns.size)]
    for _ in 0..steps_per_second { step_clear_of_rock(edit run, turn) }
    hill = run.world.hill
    for found in contact.find(run.world.outline(), run.position(), hill, run.offer.stone) {
      ground = hill.grains[found.arm.grain] else panic("a contact is with a solid grain")
      if ground.hardness >= run.offer.stone.hardness { expect found.gap > -2.0 }
    }
  }
}

// A corner once swept through the quartz lip at (195, 280), after 40.4 seconds.
test "a stone that digs out the first cavern's talc wall stays clear of the lip above it" {
  set_time_limit(180s)
  run = play(Course(:first_scratch), [(:left, :clock(60))])
  expect run.streaks.any(streak => streak.distance(Vector(198.0, 282.0)) < 8.0)
}

fn center_of(hill: Rock, grain: Int) -> Vector {
  Vector(F64(grain % hill.columns), F64(grain / hill.columns)).times(F64(spacing))
}

// The claims start from the contacts that the search finds. This checks those against the picture.
test "each overlap is a touch, and each touch names a spoke and a grain that are there" {
  set_time_limit(180s)
  var run = each(all_courses()).start()
  (turn, two_grains) = (each(Turn.left, Turn.right), F64(2 * spacing))
  while not run.is_over() and run.tenths() < 200 {
    outline = run.world.outline()
    intrusions = overlap.intrusions(outline, run.world.hill, :talc)
    sunk = intrusions.map(intrusion => intrusion.depth).max() else 0.0
    var touched = List<Vector>()
    for touch in run.step(turn) {
      edges = [-1, 0, 1, 0].map(offset => outline[(touch.scrape.spoke + offset).floor_mod(72)])
      expect overlap.distance_to_edge(edges, touch.point) < 0.01
      grain = center_of(run.world.hill, touch.scrape.arm.grain)
      expect grain.distance(touch.point) < sunk + two_grains
      touched.extend([touch.point, grain])
    }

    for intrusion in intrusions.filter(other => other.depth > 0.01) {
      expect touched.any(place => place.distance(intrusion.at) < two_grains)
    }
  }
}
