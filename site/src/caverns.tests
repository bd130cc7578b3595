import ./handling { Turn }
import ./run { Run }
import ./vector { Vector }

// A turn to hold until the stone comes near a place.
type Leg = (Turn, Int, Int)

// Plays a route with a person's reactions, which are `lag` steps late. The last turn is held.
fn play(name: CavernName, route: [Leg], lag: Int = 30) -> Run {
  var run = Run(name.plan())
  for i, (turn, x, y) in route {
    while not run.is_over() and run.tenths() < 900 {
      if i < route.size - 1 and run.position().distance(Vector(F64(x), F64(y))) < 90.0 { break }
      _ = run.step(turn)
    }

    for _ in 0..lag { _ = run.step(turn) }
  }

  run
}

// The quickest way through each cavern.
table fast_route(name: CavernName) -> List<Leg> { :first_scratch => [(:right, 0, 0)] }

// A way through that passes every glowworm.
table scenic_route(name: CavernName) -> List<Leg> {
  :first_scratch => [(:left, 250, 290), (:right, 0, 0)]
}

test "every cavern can be finished, with quick reactions or slow ones" {
  name = each(CavernName.all)
  expect play(name, fast_route(name), lag: each(10, 50, 70)).stage == :finished
}

test "every cavern's pars can be met, and its glowworms found" {
  name = each(CavernName.all)
  (fast, scenic) = (play(name, fast_route(name)), play(name, scenic_route(name)))
  expect fast.stage == :finished and scenic.stage == :finished
  expect fast.tenths() <= fast.cavern.par_seconds * 10
  expect max(fast.percent_kept(), scenic.percent_kept()) >= fast.cavern.par_percent
  expect scenic.glowworms_found() == 3
}

test "no stone can dig through its cavern's border" {
  cavern = each(CavernName.all).plan()
  hill = cavern.untouched_rock()
  for i in 0..max(hill.columns, hill.rows) {
    for (column, row) in [(i, 0), (i, hill.rows - 1), (0, i), (hill.columns - 1, i)] {
      ground = hill.grains[hill.grain_at(column, row)]
      expect ground is some(mineral) and mineral.hardness >= cavern.stone.hardness
    }
  }
}

test "the stone that passes the first cavern's 66 mm gap has been worn to fit it" {
  stone = play(:first_scratch, fast_route(:first_scratch)).world.stone
  expect every i in 0..36 {
    stone.first_spokes[i] + stone.first_spokes[i + 36] > 66_000_000
  }

  expect any i in 0..36 { stone.spokes[i] + stone.spokes[i + 36] <= 66_500_000 }
}
