// The recorded routes through the caverns, and how to play them with no page.
import ../caverns { CavernName }
import ../handling { Turn }
import ../mineral { Mineral }
import ../run { Run }
import ../vector { Vector }
import ./courses { Course, frame, roll }
import ./firm_rock { step_clear_of_rock }

// A turn to hold until the stone comes near a place, or falls to a depth, or until the clock shows
// so many seconds.
pub type Leg = (Turn, Goal)
pub type Goal = near(Int, Int) | below(Int) | clock(Int) | end

pub fn has_reached(run: Run, goal: Goal) -> Bool {
  match goal {
    :near(x, y) => run.position().distance(Vector(F64(x), F64(y))) < 110.0
    :below(y) => run.position().y >= F64(y)
    :clock(seconds) => run.tenths() >= seconds * 10
    :end => false
  }
}

// Plays a route with a person's reactions, which are `lag` steps late.
pub fn play(course: Course, route: [Leg], lag: Int = 30) -> Run {
  var run = course.start()
  for (turn, goal) in route {
    while not run.is_over() and run.tenths() < 900 and not has_reached(run, goal) {
      step_clear_of_rock(edit run, turn)
    }

    for _ in 0..lag { step_clear_of_rock(edit run, turn) }
  }

  run
}

// A run that's played a frame at a time, and each sign that has been shown in it.
pub data Outing { run: Run, advice: List<Text> = [] }

// This gives up when the clock shows `seconds`.
pub fn Outing.follow(edit self, route: [Leg], seconds: Int = 120) {
  for (turn, goal) in route {
    while not @run.is_over() and @run.tenths() < 10 * seconds and not has_reached(@run, goal) {
      roll(edit @run, turn, frame)
      if @run.nearest_sign() is some(text) and not @advice.has(text) { @advice.push(text) }
    }
  }
}

// A new outing, once it has followed a route.
pub fn Outing.new(course: Course, route: [Leg], seconds: Int = 120) -> Outing {
  var outing = Outing { run: course.start() }
  outing.follow(route, seconds: seconds)
  outing
}

pub fn fast_route(course: Course) -> List<Leg> { fast_legs(course.name, course.stone) }

pub fn scenic_route(course: Course) -> List<Leg> { scenic_legs(course.name, course.stone) }

// The quickest route through each cavern, for each of its stones.
table fast_legs(name: CavernName, stone: Mineral) -> List<Leg> {
  :first_scratch        | _         => [(:right, :end)]
  :like_for_like        | _         => [(:right, :near(3330, 900)), (:left, :near(400, 1500)), (:right, :end)]
  :long_jump            | _         => [(:left, :clock(7)), (:right, :end)]
  :overhang             | _         => [(:left, :end)]
  :mill                 | _         => [(:right, :near(2900, 1750)), (:left, :near(1500, 2560)), (:right, :end)]
  :harder_than_the_hill | _         => [(:right, :near(3950, 480)), (:coast, :clock(30)), (:right, :end)]
  :parting              | :fluorite => [(:right, :below(800)), (:left, :below(2100)), (:right, :end)]
  :parting              | :quartz   => [(:right, :near(5850, 1200)), (:left, :below(2900)), (:right, :end)]
  :parting              | _         => [(:right, :below(900)), (:left, :below(1500)), (:right, :end)]
  :sieve                | :calcite  => [(:left, :below(800)), (:right, :below(2900)), (:left, :end)]
  :sieve                | :fluorite => [(:left, :below(1400)), (:right, :below(2200)), (:left, :end)]
  :sieve                | _         => [(:left, :below(800)), (:right, :near(4100, 1100)), (:left, :end)]
  :assay                | :calcite  => [(:right, :clock(7)), (:left, :below(1900)), (:right, :end)]
  :assay                | :quartz   => [(:left, :below(1600)), (:right, :end)]
  :assay                | _         => [(:right, :near(1850, 600)), (:left, :below(1900)), (:right, :end)]
}

// A route that passes every glowworm.
table scenic_legs(name: CavernName, stone: Mineral) -> List<Leg> {
  :first_scratch        | _         => [(:left, :near(250, 270)), (:right, :end)]
  :like_for_like        | _         => [(:right, :near(3730, 1300)), (:right, :near(3730, 650)), (:left, :near(400, 1500)), (:right, :end)]
  :long_jump            | _         => [(:left, :clock(7)), (:right, :near(5500, 1410)), (:left, :near(5430, 2030)), (:right, :end)]
  :overhang             | _         => [(:left, :near(4050, 890)), (:right, :near(2450, 950)), (:left, :near(1090, 1700)), (:right, :near(1760, 2120)), (:left, :end)]
  :mill                 | _         => [(:left, :near(1500, 320)), (:coast, :near(1900, 980)), (:right, :near(3530, 1510)), (:coast, :near(3000, 1790)), (:left, :near(850, 2300)), (:coast, :near(1400, 2600)), (:left, :near(1400, 2800)), (:right, :end)]
  :harder_than_the_hill | _         => [(:right, :near(2750, 980)), (:left, :near(2350, 900)), (:right, :end)]
  :parting              | :fluorite => [(:left, :below(2100)), (:right, :below(2900)), (:left, :near(1680, 3180)), (:right, :end)]
  :parting              | :quartz   => [(:left, :below(800)), (:right, :near(5850, 1200)), (:left, :near(1680, 3180)), (:right, :end)]
  :parting              | _         => [(:left, :below(1500)), (:right, :below(2900)), (:left, :near(1680, 3180)), (:right, :end)]
  :sieve                | :calcite  => [(:right, :near(4300, 430)), (:left, :near(1050, 1120)), (:right, :near(4300, 3200)), (:left, :end)]
  :sieve                | :fluorite => [(:right, :near(4300, 430)), (:left, :below(1400)), (:right, :below(2200)), (:left, :below(2900)), (:right, :near(4300, 3200)), (:left, :end)]
  :sieve                | _         => [(:right, :near(4300, 430)), (:left, :near(1050, 1120)), (:right, :near(4100, 1100)), (:left, :below(2900)), (:right, :near(4300, 3200)), (:left, :end)]
  :assay                | :calcite  => [(:right, :clock(7)), (:left, :near(300, 2530)), (:right, :end)]
  :assay                | :quartz   => [(:right, :clock(3)), (:left, :below(1600)), (:right, :below(2400)), (:left, :near(300, 2530)), (:right, :end)]
  :assay                | _         => [(:left, :near(3700, 1160)), (:right, :near(1850, 600)), (:left, :near(300, 2530)), (:right, :end)]
}

// A place on each stone's road: in its gap or its plug, on its wall or past its roof. The Sieve's
// last two holes are to either side of calcite's.
pub table passage(name: CavernName, stone: Mineral) -> Vector {
  :parting | :fluorite => Vector(600.0, 1945.0)
  :parting | :quartz   => Vector(4715.0, 950.0)
  :parting | :topaz    => Vector(2850.0, 1790.0)
  :sieve   | :calcite  => Vector(2825.0, 2710.0)
  :sieve   | :fluorite => Vector(935.0, 1070.0)
  :sieve   | :quartz   => Vector(3515.0, 1200.0)
  :assay   | :calcite  => Vector(1350.0, 1665.0)
  :assay   | :quartz   => Vector(4900.0, 2150.0)
  :assay   | :topaz    => Vector(1200.0, 880.0)
  _        | _         => panic("there's no such choice")
}

// Where the stone's quickest route comes nearest to its passage.
pub fn crossing_of(course: Course) -> Vector {
  Outing(course, fast_route(course), seconds: 60).run
      .trail()
      .min_by(point => point.distance(passage(course.name, course.stone)))
    else panic("a trail has its start")
}
