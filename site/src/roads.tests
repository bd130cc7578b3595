// Where there's a choice, each stone has its own road.
import ./helpers/courses { Course, caverns_with_choice, courses_in }
import ./helpers/routes { Outing, fast_route, passage }
import ./run { Run }
import ./signs { is_turning_back }
import ./vector { Vector }

fn chosen_courses() -> List<Course> { caverns_with_choice().flat_map(courses_in) }

fn Run.has_passed(self, place: Vector) -> Bool {
  @trail().any(point => point.distance(place) < 160.0)
}

test "a stone's quickest route takes 20 to 60 seconds, and uses its own passage alone" {
  set_time_limit(180s)
  course = each(chosen_courses())
  Outing { run, advice } = Outing(course, fast_route(course), seconds: 60)
  expect run.stage == :finished and 200 <= run.tenths() <= run.offer.par_seconds * 10
  for other in courses_in(course.name) {
    expect run.has_passed(passage(other.name, other.stone)) == (other == course)
  }

  expect not advice.any(is_turning_back)
}

test "a stone that takes another's road can't get through, and is told to go back or start over" {
  set_time_limit(300s)
  course = each(chosen_courses())
  other = each(courses_in(course.name).filter(it => it != course))
  Outing { run, advice } = Outing(course, fast_route(other), seconds: 45)

  // Missing a jump or a climb can drop a stone into its own road. And in The Assay, the wall that
  // topaz climbs is the one that calcite is meant to spin on.
  is_at_own_wall = course == Course(:assay, stone: :calcite) and other.stone == :topaz
  if is_at_own_wall or run.has_passed(passage(course.name, course.stone)) {
    expect not run.has_passed(passage(other.name, other.stone))
  } else {
    expect run.stage == :rolling and advice.any(is_turning_back)
  }
}

test "holding one key for two minutes doesn't reach the daylight" {
  set_time_limit(600s)
  expect Outing(each(chosen_courses()), [(each(:left, :right), :end)], seconds: 120).run.stage
    != :finished
}

test "the stones start alike, but each with its own hint" {
  runs = courses_in(each(caverns_with_choice())).map(course => course.start())
  for run in runs {
    expect run.world.outline() == runs[0].world.outline()
    expect run.world.hill.grains == runs[0].world.hill.grains
    expect run.glowworms_left == runs[0].glowworms_left and run.glowworms_left.size == 3
    expect run.nearest_sign()?.starts_with("You're {run.offer.stone.name}") == true
  }
}
