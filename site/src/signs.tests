// A sign that calls a road closed is true however worn the stone is.
import unicode
import ./cavern { Offer }
import ./helpers/courses { Course, all_courses }
import ./helpers/routes { Leg, Outing }
import ./rock { Rock, spacing }
import ./run { Run }
import ./vector { Vector }

// Signs are judged by their words, so a new phrasing may need adding here.
const retreating_words: List<Text> = ["start over", "go back"]

const closing_words: List<Text> =
  retreating_words + ["keep out", "you can't", "never", "closed", "no way", "only way"]

fn says(advice: Str, words: Str) -> Bool {
  plain = unicode.lower(advice).replace(",", "").replace(".", "")
  " {plain} ".contains(" {words} ")
}

// A sign on a stone's own road says to keep turning, and only then what to do if that fails.
pub fn is_turning_back(advice: Str) -> Bool {
  retreating_words.any(words => says(advice, words)) and not says(advice, "keep turning")
}

fn is_flat_closing(advice: Str) -> Bool {
  closing_words.any(words => says(advice, words)) and not says(advice, "if")
}

fn is_flat_start_over(advice: Str) -> Bool { says(advice, "start over") and not says(advice, "if") }

test "The Parting's quartz, worn and taken back, finishes with no flat order to start over" {
  set_time_limit(120s)
  var outing = Outing(Course(:parting, stone: :quartz), [(:right, :clock(50))])
  for _ in 0..9 { outing.run.take_back() }
  outing.follow([(:right, :clock(53)), (:left, :clock(65)), (:right, :end)])
  Outing { run, advice } = outing
  expect (run.stage, run.tenths(), run.percent_kept()) == (:finished, 731, 40)
  expect advice.filter(is_flat_start_over) == []
}

test "The Sieve's worn fluorite drops through the meshes with no flat order to start over" {
  set_time_limit(120s)
  route: List<Leg> = [
    (:right, :clock(32)), (:left, :clock(39)), (:right, :clock(54)), (:left, :end),
  ]
  Outing { run, advice } = Outing(Course(:sieve, stone: :fluorite), route)
  expect (run.stage, run.tenths(), run.percent_kept()) == (:finished, 598, 36)
  expect run.glowworms_found() == 3 and advice.filter(is_flat_start_over) == []
}

test "a stone that's really stuck is still told what to do" {
  set_time_limit(120s)
  quartz = Outing(Course(:parting, stone: :quartz), [(:right, :clock(3)), (:left, :clock(20))]).run
  fluorite =
    Outing(Course(:sieve, stone: :fluorite), [(:left, :clock(5)), (:right, :clock(20))]).run
  topaz = Course(:assay, stone: :topaz).after(:left, 20s)
  expect quartz.percent_kept() == 100 and quartz.position().x < 1100.0
  for run in [quartz, fluorite] {
    expect run.nearest_sign() is some(text) and says(text, "start over")
  }

  expect topaz.nearest_sign() == "The only way on is a gap, and you'll never fit. Start over."
}

fn grain_under(hill: Rock, place: Vector) -> Int {
  hill.grain_at(place.x.to_int_clamped() / spacing, place.y.to_int_clamped() / spacing)
}

// Marks each grain that a stone of no size at all could touch, if it set out from a place, carved
// all that it can, and went no more than `mm` across or down.
fn touchable(run: Run, from: Vector, mm: Int) -> List<Bool> {
  hill = run.world.hill
  first = grain_under(hill, from)
  (first_column, first_row) = hill.place_of(first)
  var is_touched = List.filled(hill.grains.size, false), open: List<Int> = [first]
  while open.pop() is some(grain) {
    (column, row) = hill.place_of(grain)
    grains_away = max((column - first_column).abs(), (row - first_row).abs())
    if grains_away * spacing > mm { continue }
    for i in 0..9 {
      next = hill.grain_at(column + i % 3 - 1, row + i / 3 - 1)
      if is_touched[next] { continue }
      is_touched[next] = true
      is_firm = hill.grains[next] is some(ground) and ground.hardness >= run.offer.stone.hardness
      if not is_firm { open.push(next) }
    }
  }

  is_touched
}

fn can_be_worn(course: Course) -> Bool {
  run = course.start()
  is_touched = touchable(run, run.position(), run.cavern.width)
  any grain in 0..is_touched.size {
    is_touched[grain]
      and run.world.hill.grains[grain] is some(ground)
      and ground.hardness > course.stone.hardness
  }
}

// The plugs that a stone is told it can't pass: the sign's place, and one just beyond the plug.
const plugs: List<(Course, Vector, Vector)> = [
  (Course(:parting, stone: :fluorite), Vector(2720.0, 1840.0), Vector(2950.0, 1840.0)),
  (Course(:sieve, stone: :calcite), Vector(1000.0, 1100.0), Vector(850.0, 1100.0)),
]

test "no stone is small enough to slip past a plug that it's told it can't pass" {
  (course, sign, beyond) = each(plugs)
  run = course.start()
  far_side = grain_under(run.world.hill, beyond)
  expect run.world.hill.grains[far_side] is none and not touchable(run, sign, 400)[far_side]

  // A topaz could carve it, so it's the plug that's in the way.
  topaz = Run(run.cavern, Offer { ..run.offer, stone: :topaz })
  expect touchable(topaz, sign, 400)[far_side]
}

test "a stone that can be worn is told that a road is closed only with an if, or at such a plug" {
  set_time_limit(180s)
  var flat = List<Text>()
  wearing = all_courses().filter(can_be_worn)
  for course in wearing {
    for sign in course.name.plan().signs.filter(it => it.stones.has(course.stone)) {
      is_at_plug = plugs.any(((plugged, place, _)) => plugged == course and place == sign.at)
      for sentence in sign.text.split('.') {
        if is_flat_start_over(sentence) or (is_flat_closing(sentence) and not is_at_plug) {
          flat.push(sign.text)
        }
      }
    }
  }

  expect Set.of(flat) == Set<Text>()

  // The Sieve has topaz, but it's all buried in quartz.
  expect all_courses().filter(course => course.stone != :topaz and not wearing.has(course))
    == [Course(:sieve, stone: :quartz)]
}
