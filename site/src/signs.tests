// A sign that calls a way closed is true however worn the stone is.
import unicode
import ./body { steps_per_second }
import ./caverns { Course }
import ./handling { Turn }
import ./run { Run }

fn says(advice: Str, words: Str) -> Bool {
  plain = unicode.lower(advice).replace(",", "").replace(".", "")
  " {plain} ".contains(" {words} ")
}

fn is_flat_start_over(advice: Str) -> Bool { says(advice, "start over") and not says(advice, "if") }

// Holds each key for so many seconds, and gives the signs that were shown.
fn read_on(edit run: Run, legs: [(Turn, Int)]) -> List<Text> {
  var advice = List<Text>()
  for (turn, seconds) in legs {
    for _ in 0..10 * seconds {
      for _ in 0..steps_per_second / 10 { _ = run.step(turn) }
      if run.nearest_sign() is some(text) and not advice.has(text) { advice.push(text) }
    }
  }

  advice
}

test "The Parting's quartz, worn and taken back, finishes with no flat order to start over" {
  set_time_limit(120s)
  var run = Course(:parting, stone: :quartz).start()
  earlier = read_on(edit run, [(:right, 50)])
  for _ in 0..9 { run.take_back() }
  advice = earlier + read_on(edit run, [(:right, 3), (:left, 12), (:right, 20)])
  expect (run.stage, run.tenths(), run.percent_kept()) == (:finished, 731, 40)
  expect advice.filter(is_flat_start_over) == []
}

test "The Sieve's worn fluorite drops through the meshes with no flat order to start over" {
  set_time_limit(120s)
  var run = Course(:sieve, stone: :fluorite).start()
  advice = read_on(edit run, [(:right, 32), (:left, 7), (:right, 15), (:left, 20)])
  expect (run.stage, run.tenths(), run.percent_kept()) == (:finished, 598, 36)
  expect run.glowworms_found() == 3 and advice.filter(is_flat_start_over) == []
}

fn stuck_after(course: Course, legs: [(Turn, Int)]) -> Run {
  var run = course.start()
  _ = read_on(edit run, legs)
  run
}

test "a stone that's really stuck is still told what to do" {
  set_time_limit(120s)
  quartz = stuck_after(Course(:parting, stone: :quartz), [(:right, 3), (:left, 17)])
  fluorite = stuck_after(Course(:sieve, stone: :fluorite), [(:left, 5), (:right, 15)])
  topaz = stuck_after(Course(:assay, stone: :topaz), [(:left, 20)])
  expect quartz.percent_kept() == 100 and quartz.position().x < 1100.0
  for run in [quartz, fluorite] {
    expect run.nearest_sign() is some(text) and says(text, "start over")
  }

  expect topaz.nearest_sign() == "The only way on is a gap, and you'll never fit. Start over."
}
