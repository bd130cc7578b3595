// Where there's a choice, each stone has its own way.
import ./body { steps_per_second }
import ./cavern { Cavern }
import ./caverns { CavernName }
import ./handling { Turn }
import ./helpers/courses { Course, caverns_with_choice, courses_in }
import ./helpers/routes { Outing, fast_route, passage }
import ./mineral { Mineral }
import ./run { Run }
import ./surface
import ./vector { Vector }

fn chosen_courses() -> List<Course> { caverns_with_choice().flat_map(courses_in) }

fn Run.has_passed(self, place: Vector) -> Bool {
  @trail().any(point => point.distance(place) < 160.0)
}

// A sign on a stone's own way says to keep turning, and only then what to do if that fails.
fn is_turning_back(advice: Str) -> Bool {
  plain = advice.lower_ascii()
  (plain.contains("start over") or plain.contains("go back")) and not plain.contains("keep turning")
}

test "the caverns with a choice offer three stones, softest first, and the others one" {
  expect caverns_with_choice()
      .map(name => (name.plan().title, name.plan().offers.map(it => it.stone)))
    == [
      ("The Parting", [:fluorite, :quartz, :topaz]),
      ("The Sieve", [:calcite, :fluorite, :quartz]),
      ("The Assay", [:calcite, :quartz, :topaz]),
    ]
  expect CavernName.all.all(name => name.has_choice() == (name.plan().offers.size > 1))
}

test "a stone's quickest route takes 20 to 60 seconds, and uses its own passage alone" {
  set_time_limit(180s)
  course = each(chosen_courses())
  Outing { run, advice } = Outing(course, fast_route(course), seconds: 60)
  expect run.stage == :finished and 200 <= run.tenths() <= run.offer.par_seconds * 10
  for other in courses_in(course.name) {
    expect run.has_passed(passage(other.name, other.stone)) == (other == course)
  }

  expect not advice.any(is_turning_back)
}

test "a stone that takes another's way can't get through, and is told to go back or start over" {
  set_time_limit(300s)
  course = each(chosen_courses())
  other = each(courses_in(course.name).filter(it => it != course))
  Outing { run, advice } = Outing(course, fast_route(other), seconds: 45)

  // Missing a jump or a climb can drop a stone into its own way. And in The Assay, the wall that
  // topaz climbs is the one that calcite is meant to spin on.
  is_at_own_wall = course == Course(:assay, stone: :calcite) and other.stone == :topaz
  if is_at_own_wall or run.has_passed(passage(course.name, course.stone)) {
    expect not run.has_passed(passage(other.name, other.stone))
  } else {
    expect run.stage == :rolling and advice.any(is_turning_back)
  }
}

test "holding one key for two minutes doesn't reach the daylight" {
  set_time_limit(600s)
  expect Outing(each(chosen_courses()), [(each(:left, :right), :end)], seconds: 120).run.stage
    != :finished
}

test "the stones start alike, but each with its own hint" {
  runs = courses_in(each(caverns_with_choice())).map(course => course.start())
  for run in runs {
    expect run.world.outline() == runs[0].world.outline()
    expect run.world.hill.grains == runs[0].world.hill.grains
    expect run.glowworms_left == runs[0].glowworms_left and run.glowworms_left.size == 3
    expect run.nearest_sign()?.starts_with("You're {run.offer.stone.name}") == true
  }
}

// The top of each long drop that a worn stone can reach, and the way that it rolls off the edge.
const drops: List<(Course, Vector, Turn)> = [
  (Course(:parting, stone: :fluorite), Vector(2000.0, 1240.0), :left),
  (Course(:parting, stone: :fluorite), Vector(700.0, 1935.0), :left),
  (Course(:parting, stone: :fluorite), Vector(2600.0, 2700.0), :right),
  (Course(:parting, stone: :quartz), Vector(3900.0, 2660.0), :left),
  (Course(:sieve, stone: :calcite), Vector(2680.0, 2700.0), :left),
  (Course(:sieve, stone: :fluorite), Vector(1500.0, 2580.0), :left),
  (Course(:assay, stone: :calcite), Vector(1450.0, 1670.0), :left),
  (Course(:assay, stone: :quartz), Vector(4800.0, 2160.0), :right),
]

// A worn calcite once sank into The Assay's talc at the end of a long fall, and fell on out of the
// hill.
test "the smallest stone lands safely from every long drop" {
  (course, start, turn) = each(drops)
  pebble = List.filled_by(72, spoke => (spoke, 15.0))
  var run = Run(Cavern { ..course.name.plan(), start, cut: pebble }, course.start().offer)
  for _ in 0..4 * steps_per_second {
    _ = run.step(turn)
    expect not surface.is_solid(run.world.hill, run.position(), :talc)
  }

  expect run.position().y > start.y + 400.0
}
