import random
import ./body { steps_per_second }
import ./cuts { Cut }
import ./helpers/firm_rock { allowed_overlap, expect_reaches_rock, firm_overlap }
import ./layer { Layer, block, hollow }
import ./overlap
import ./quarry
import ./surface { Cells }

const ball: Cut = List.filled_by(72, i => (i, 32.0))

// A stone on the floor of a room, which is at y = 900 and ends in a wall at `length`.
fn room(stone: Mineral, cut: Cut, walls: Mineral, length: Int) -> World {
  air = hollow([(200, 200), (length, 200), (length, 900), (200, 900)])
  World(Crystal(stone, cut), quarry.build(length + 200, 1100, walls, [air]), Vector(300.0, 848.0))
}

fn World.drive(edit self, turn: Turn, tenths: Int) {
  for _ in 0..tenths * steps_per_second / 10 {
    _ = @step(turn)
    expect firm_overlap(self) < allowed_overlap
  }
}

test "on softer rock, the stone stays whole and leaves grooves deep enough to see" {
  var world = room(:fluorite, cuts.burr, each(:talc, :calcite), 2000)
  world.drive(:right, 30)
  expect world.stone.spokes == world.stone.first_spokes
  floor = surface.facets(world.hill, Cells.around(Vector(700.0, 900.0), 200.0))
  expect floor.any(facet => facet.from.at.y > 905.0)
}

test "on harder rock, the stone gets rounder, faster and smaller, and leaves no mark" {
  fresh = room(:fluorite, cuts.burr, :quartz, 12000)
  var world = copy fresh
  world.drive(:right, 20)
  jagged_speed = world.body.velocity.x
  world.drive(:right, 140)
  expect world.stone.bite() < 0.1
  expect world.body.velocity.x > 2.0 * jagged_speed > 0.0
  expect world.stone.longest_spoke() < 38.0
  expect world.hill == fresh.hill
}

test "on rock of its own hardness, nothing wears" {
  mineral = each(Mineral.calcite, Mineral.quartz, Mineral.topaz)
  fresh = room(mineral, cuts.dogtooth, mineral, 900)
  var world = copy fresh
  world.drive(:right, 40)
  expect world.body.position.x > 800.0
  expect world.stone == fresh.stone and world.hill == fresh.hill
}

test "even a stone that's lying still is worn, if only a little" {
  var world = room(:fluorite, cuts.burr, :quartz, 900)
  world.drive(:coast, 30)
  settled = world.stone.share_kept()
  world.drive(:coast, 30)
  expect settled - 0.001 < world.stone.share_kept() < settled
}

fn climbs(stone: Mineral, cut: Cut, walls: Mineral) -> Bool {
  var world = room(stone, cut, walls, 700)
  for _ in 0..40 {
    world.drive(:right, 1)
    if world.body.position.y < 500.0 { return true }
  }

  false
}

test "it takes both sharp corners and a softer wall to climb" {
  expect climbs(:fluorite, cuts.burr, :talc) and climbs(:fluorite, cuts.burr, :calcite)
  expect not climbs(:fluorite, ball, :talc)
  expect not climbs(:calcite, cuts.burr, :calcite) and not climbs(:calcite, cuts.burr, :quartz)
}

test "a stone that's no longer turned falls off the wall" {
  var world = room(:fluorite, cuts.burr, :calcite, 700)
  world.drive(:right, 25)
  expect world.body.position.y < 600.0
  world.drive(:coast, 25)
  expect world.body.position.y > 800.0
}

// Softer rock gives way under a hard landing, so a corner may be 4 mm into it, but only for the
// moment that it takes to carve that away.
fn expect_kept_out(walls: Mineral, turns: [Turn]) {
  var world = room(:fluorite, cuts.burr, walls, 500), steps_sunk = 0
  for turn in turns {
    for _ in 0..3 * steps_per_second / 10 {
      _ = world.step(turn)
      depth = overlap.depth(world.outline(), world.hill, any_rock)
      expect depth < if walls is :talc | :calcite { 10.0 } else { allowed_overlap }
      steps_sunk = if depth < 4.0 { 0 } else { steps_sunk + 1 }
      expect steps_sunk < steps_per_second / 25
      expect 150.0 < world.body.position.x < 550.0 and 150.0 < world.body.position.y < 950.0
    }
  }
}

test "however it's driven, the stone stays out of the rock" (walls: Mineral, turns: [Turn; 8]) {
  set_time_limit(180s)
  expect_kept_out(walls, turns)
}

test "a corner that lands deep in talc soon carves itself clear" {
  expect_kept_out(:talc, [:coast, :left, :left, :left, :coast, :right, :left, :left])
}

const chamber = hollow([(102, 102), (702, 102), (702, 702), (102, 702)])

fn talc_lining(mm: Int) -> Layer {
  (near, far) = (102 - mm, 702 + mm)
  block(:talc, [(near, near), (far, near), (far, far), (near, far)])
}

test "a corner that falls through a skin of talc stops at the quartz, and is ground by it" {
  hill = quarry.build(800, 800, :quartz, [talc_lining(each(4, 8)), chamber])
  var world = World(Crystal(:fluorite, cuts.dogtooth), hill, Vector(393.0, 250.0))
  world.drive(each(Turn.all), 15)
  expect world.stone.share_kept() < 1.0
}

// Three spikes stick out of each of the chamber's sides, at any slant.
fn spikes(mineral: Mineral, seed: u64) -> List<Layer> {
  var rng = random.new(seed)
  List.filled_by(12, i => {
    outward = Vector.from_angle(F64(i * 90).to_radians())
    along = outward.turned()
    base =
      Vector(402.0, 402.0).plus(outward.times(370.0)).plus(along.times(rng.float() * 600.0 - 300.0))
    half_width = along.times(15.0 + rng.float() * 70.0)
    lean = along.times(rng.float() * 100.0 - 50.0)
    point = base.minus(outward.times(80.0 + rng.float() * 50.0)).plus(lean)
    Layer { mineral, outline: [base.plus(half_width), point, base.minus(half_width)] }
  })
}

type Lining = Int where 0 <= it <= 60

test "the stone stays out of spikes, whether they're bare or stand in talc" (
  seed: u64,
  lining: Lining,
  grinds: Bool,
  turns: [Turn; 4],
) {
  set_time_limit(180s)
  firm: Mineral = if grinds { :quartz } else { :fluorite }
  hill = quarry.build(800, 800, firm, [talc_lining(lining), chamber] + spikes(firm, seed))
  var world = World(Crystal(:fluorite, cuts.dogtooth), hill, Vector(400.0, 400.0))
  for turn in turns { world.drive(turn, 7) }
}

test "a stone that's levered between two spikes doesn't creep into either" {
  beside = [Vector(32.0, 592.67), Vector(122.69, 628.45), Vector(32.0, 680.88)]
  below = [Vector(62.73, 772.0), Vector(164.48, 661.07), Vector(223.55, 772.0)]
  pair = [beside, below].map(outline => Layer { mineral: :fluorite, outline })
  hill = quarry.build(800, 800, :fluorite, [chamber] + pair)
  start = Body { position: Vector(159.5, 628.2), angle: -2.27 }
  var world = World { stone: Crystal(:fluorite, cuts.dogtooth), hill, body: start }
  world.drive(:right, 30)
}

test "a stone that lands at full speed, spinning fast, stays out of the floor" {
  resting = room(:quartz, cuts.burr, :quartz, 900)
  for drop in 0..120 {
    position = Vector(500.0, 820.0 + F64(drop) / 7.0)
    falling = Body { position, velocity: Vector(0.0, 1300.0), angle: F64(drop), spin: 26.0 }
    var world = World { ..resting, body: falling }
    world.drive(:coast, 1)
  }
}

// A square-cornered block that fills the chamber below and to the right of a point.
fn ledge(mineral: Mineral, x: F64, y: F64) -> Layer {
  Layer {
    mineral,
    outline: [Vector(x, y), Vector(790.0, y), Vector(790.0, 790.0), Vector(x, 790.0)],
  }
}

test "a stone that falls past a ledge, 3 mm clear of it, is neither turned nor worn" {
  hill = quarry.build(800, 800, :quartz, [chamber, ledge(:quartz, 434.9, 402.0)])
  var world = World(Crystal(:fluorite, ball), hill, Vector(399.9, 380.0))
  world.drive(:coast, 4)
  expect world.stone.share_kept() == 1.0 and world.body.spin == 0.0
  expect world.body.position.y > 460.0
}

fn expect_true_touches(cut: Cut, lining: Lining, obstacles: [Layer], turns: [Turn]) {
  hill = quarry.build(800, 800, :quartz, [talc_lining(lining), chamber] + obstacles)
  var world = World(Crystal(:fluorite, cut), hill, Vector(400.0, 550.0))
  for turn in turns {
    for _ in 0..steps_per_second / 2 {
      before = copy world
      for touch in world.step(turn) { expect_reaches_rock(touch, before.hill, world.body) }
      if overlap.depth(before.outline(), before.hill, :quartz) > 0.01 {
        expect world.stone != before.stone
      }
    }
  }
}

test "the stone only touches minerals that it reaches, and is ground by any quartz that it's in" (
  seed: u64,
  lining: Lining,
  spike: Mineral,
  is_round: Bool,
  turns: [Turn; 3],
) {
  set_time_limit(180s)
  expect_true_touches(
    if is_round { ball } else { cuts.dogtooth },
    lining,
    spikes(spike, seed),
    turns,
  )
}

test "a corner that's on talc doesn't touch the calcite beside it" {
  expect_true_touches(cuts.dogtooth, 21, spikes(:calcite, 24), [:right, :coast, :left])
}

test "a corner that lands on talc, 2 mm from quartz, wears the talc and not itself" {
  hill = quarry.build(800, 800, :quartz, [ledge(:talc, 400.2, 600.0), chamber])
  above = Body { position: Vector(402.2, 651.9), angle: 90.0.to_radians() }
  var world = World { stone: Crystal(:fluorite, cuts.burr), hill, body: above }
  while world.step(:coast).is_empty() {}
  expect world.stone.share_kept() == 1.0 and world.hill != hill
}

// A stone with a cut's shape, whose shortest spoke is `least` millimeters, flies at a thick floor.
fn expect_caught(stone: Mineral, floor: Mineral, cut: Cut, least: F64, flight: Body, turn: Turn) {
  scale = least / Crystal(stone, cut).shortest_spoke()
  small = Crystal(stone, cut.map(((spoke, mm)) => (spoke, mm * scale)))
  var world = World { stone: small, hill: quarry.build(800, 1000, floor, [chamber]), body: flight }
  for _ in 0..steps_per_second / 2 {
    _ = world.step(turn)
    expect not surface.is_solid(world.hill, world.body.position, any_rock)
  }
}

test "the smallest stone doesn't drop straight through talc" {
  flight = Body { position: Vector(400.0, 600.0), velocity: Vector(0.0, 1300.0) }
  expect_caught(each(:calcite, :quartz), :talc, ball, 12.5, flight, :coast)
}

test "a small stone that lands at full speed on softer rock never sinks in past its hub" (
  seed: u64,
  turn: Turn,
) {
  set_time_limit(180s)
  var rng = random.new(seed)
  pairs: List<(Mineral, Mineral)> = [(:calcite, :talc), (:quartz, :talc), (:topaz, :calcite)]
  shapes: List<Cut> = [ball, ball, cuts.burr, cuts.dogtooth]
  ((stone, floor), cut) = (pairs[rng.below(3)], shapes[rng.below(4)])
  flight = Body {
    position: Vector(300.0 + 200.0 * rng.float(), 640.0 + 10.0 * rng.float()),
    velocity: Vector.from_angle(0.6 + 2.0 * rng.float()).times(1300.0),
    angle: 6.0 * rng.float(),
    spin: 140.0 * rng.float() - 70.0,
  }

  expect_caught(stone, floor, cut, 12.0 + 5.0 * rng.float(), flight, turn)
}
