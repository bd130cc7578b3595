import random
import ./body { steps_per_second }
import ./contact
import ./handling { Turn }
import ./helpers/courses { Course, all_courses, caverns_with_choice }
import ./helpers/firm_rock { step_clear_of_rock }
import ./helpers/routes { fast_route, play, scenic_route }
import ./mineral { Mineral, any_rock }
import ./overlap
import ./rock { spacing }
import ./run { Run }
import ./surface
import ./vector { Vector }

// These guard against a change to the physics or the rock that wasn't meant. They're how the
// quickest route and the scenic one end: the tenths of a second, the stone that's kept, the
// glowworms, and how far across the stone is. The physics is chaotic, so the least change to a run
// shows in the last of these.
table endings(name: CavernName, stone: Mineral) -> List<Text> {
  :first_scratch        | _         => ["193 68% 2 6873.699", "224 68% 3 6876.478"]
  :like_for_like        | _         => ["394 75% 2 4075.574", "435 75% 3 4072.469"]
  :long_jump            | _         => ["163 74% 2 6676.371", "218 67% 3 6673.915"]
  :overhang             | _         => ["160 63% 2 525.338", "280 95% 3 526.587"]
  :mill                 | _         => ["217 62% 0 3675.649", "309 59% 3 3674.585"]
  :harder_than_the_hill | _         => ["425 100% 1 5872.571", "442 100% 3 5873.435"]
  :parting              | :fluorite => ["238 55% 0 5877.344", "378 46% 3 5876.929"]
  :parting              | :quartz   => ["301 62% 0 5877.677", "376 58% 3 5876.522"]
  :parting              | _         => ["294 100% 0 5873.408", "517 100% 3 5872.784"]
  :sieve                | :calcite  => ["275 44% 0 496.154", "457 41% 3 497.846"]
  :sieve                | :fluorite => ["234 60% 1 500.064", "503 50% 3 502.995"]
  :sieve                | _         => ["323 100% 0 505.192", "529 100% 3 506.136"]
  :assay                | :calcite  => ["271 60% 2 5978.787", "302 57% 3 5978.266"]
  :assay                | :quartz   => ["352 63% 1 5977.909", "557 55% 3 5979.002"]
  :assay                | _         => ["363 100% 2 5973.195", "497 100% 3 5973.528"]
}

fn ending_of(run: Run) -> Text {
  "{run.tenths()} {run.percent_kept()}% {run.glowworms_found()} {run.position().x.to_fixed(3)}"
}

test "the caverns with a choice offer three stones, softest first, and the others one" {
  expect caverns_with_choice()
      .map(name => (name.plan().title, name.plan().offers.map(it => it.stone)))
    == [
      ("The Parting", [:fluorite, :quartz, :topaz]),
      ("The Sieve", [:calcite, :fluorite, :quartz]),
      ("The Assay", [:calcite, :quartz, :topaz]),
    ]
  expect CavernName.all.all(name => name.has_choice() == (name.plan().offers.size > 1))
}

test "every cavern can be finished, with quick reactions or slow ones" {
  set_time_limit(180s)
  course = each(all_courses())
  expect play(course, fast_route(course), lag: each(10, 50, 70)).stage == :finished
}

test "every cavern's pars can be met, and its glowworms found" {
  set_time_limit(180s)
  course = each(all_courses())
  fast = play(course, fast_route(course))
  scenic = play(course, scenic_route(course))
  expect fast.stage == :finished and scenic.stage == :finished
  expect fast.tenths() <= fast.offer.par_seconds * 10
  expect max(fast.percent_kept(), scenic.percent_kept()) >= fast.offer.par_percent
  expect scenic.glowworms_found() == 3
  expect [ending_of(fast), ending_of(scenic)] == endings(course.name, course.stone)
}

test "no stone can dig through its cavern's border" {
  course = each(all_courses())
  hill = course.name.plan().untouched_rock()
  for i in 0..max(hill.columns, hill.rows) {
    for (column, row) in [(i, 0), (i, hill.rows - 1), (0, i), (hill.columns - 1, i)] {
      ground = hill.grains[hill.grain_at(column, row)]
      expect ground is some(mineral) and mineral.hardness >= course.stone.hardness
    }
  }
}

test "the stone that passes the first cavern's 66 mm gap has been worn to fit it" {
  stone = play(Course(:first_scratch), fast_route(Course(:first_scratch))).world.stone
  expect every i in 0..36 {
    stone.first_spokes[i] + stone.first_spokes[i + 36] > 66_000_000
  }

  expect any i in 0..36 { stone.spokes[i] + stone.spokes[i + 36] <= 66_500_000 }
}

test "a stone that keeps its corners falls short of the long jump, but can still get out" {
  run = play(Course(:long_jump), [(:right, :end)])
  expect run.trail().any(point => point.x < 4000.0 and point.y > 1800.0)
  expect run.stage == :finished
}

test "a minute of aimless play never gets the stone into rock that it can't carve" {
  set_time_limit(180s)
  var run = each(all_courses()).start(), rng = random.new(each(1, 2))
  turns: List<Turn> = [:left, :coast, :right, :right]
  for _ in 0..60 {
    turn = turns[rng.below(turns.size)]
    for _ in 0..steps_per_second { step_clear_of_rock(edit run, turn) }
    hill = run.world.hill
    for found in contact.find(run.world.outline(), run.position(), hill, run.offer.stone) {
      ground = hill.grains[found.arm.grain] else panic("a contact is with a solid grain")
      if ground.hardness >= run.offer.stone.hardness { expect found.gap > -2.0 }
    }
  }
}

// The flank of a corner mustn't sweep through the quartz lip at (195, 280). `play` checks each
// step, and the streak shows that the stone got there.
test "a stone that digs out the first cavern's talc wall stays clear of the lip above it" {
  set_time_limit(180s)
  run = play(Course(:first_scratch), [(:left, :clock(60))])
  expect run.streaks.any(streak => streak.distance(Vector(198.0, 282.0)) < 8.0)
}

// The claims start from the contacts that the search finds. This checks those against the picture.
test "each overlap is a touch, and each touch names a spoke and a grain that are there" {
  set_time_limit(180s)
  var run = each(all_courses()).start()
  (turn, two_grains) = (each(Turn.left, Turn.right), F64(2 * spacing))
  while not run.is_over() and run.tenths() < 200 {
    outline = run.world.outline()
    intrusions = overlap.intrusions(outline, run.world.hill, any_rock)
    sunk = intrusions.map(intrusion => intrusion.depth).max() else 0.0
    var touched = List<Vector>()
    for touch in run.step(turn) {
      edges = [-1, 0, 1, 0].map(offset => outline[(touch.scrape.spoke + offset).floor_mod(72)])
      expect overlap.distance_to_edge(edges, touch.point) < 0.01
      grain = run.world.hill.center_of(touch.scrape.arm.grain)
      expect grain.distance(touch.point) < sunk + two_grains
      touched.extend([touch.point, grain])
    }

    for intrusion in intrusions.filter(other => other.depth > 0.01) {
      expect touched.any(place => place.distance(intrusion.at) < two_grains)
    }
  }
}

// The top of each long drop that a worn stone can reach, and the turn that rolls it off the edge.
// A small stone that lands fast on softer rock mustn't sink in past its hub, or it would fall on
// out of the hill.
const drops: List<(Course, Vector, Turn)> = [
  (Course(:parting, stone: :fluorite), Vector(2000.0, 1240.0), :left),
  (Course(:parting, stone: :fluorite), Vector(700.0, 1935.0), :left),
  (Course(:parting, stone: :fluorite), Vector(2600.0, 2700.0), :right),
  (Course(:parting, stone: :quartz), Vector(3900.0, 2660.0), :left),
  (Course(:sieve, stone: :calcite), Vector(2680.0, 2700.0), :left),
  (Course(:sieve, stone: :fluorite), Vector(1500.0, 2580.0), :left),
  (Course(:assay, stone: :calcite), Vector(1450.0, 1670.0), :left),
  (Course(:assay, stone: :quartz), Vector(4800.0, 2160.0), :right),
]

test "the smallest stone lands safely from every long drop" {
  (course, start, turn) = each(drops)
  pebble = List.filled_by(72, spoke => (spoke, 15.0))
  var run = Run(Cavern { ..course.name.plan(), start, cut: pebble }, course.start().offer)
  for _ in 0..4 * steps_per_second {
    _ = run.step(turn)
    expect not surface.is_solid(run.world.hill, run.position(), any_rock)
  }

  expect run.position().y > start.y + 400.0
}
