// One attempt at a cavern, from the first turn to the way out.
import ./body { Body, steps_per_second }
import ./cavern { Cavern, Offer }
import ./crystal { Crystal }
import ./handling { Turn }
import ./mineral { Mineral }
import ./rock { is_carved_from }
import ./vector { Vector }
import ./way { Way, is_start_of }
import ./wear { is_worn_from, spares_hard_rock }
import ./world { Pose, Touch, World, is_carved_at, is_ground_at }

// How near the stone's hub has to come to each of these, in millimeters.
const exit_reach = 130.0
const glowworm_reach = 75.0
const sign_reach = 380.0

// A stone that's worn this near to its hub falls apart.
const thinnest_spoke = 12.0

// The distance between the points of the trail.
const trail_stride = 30.0

const take_back_steps = 5 * steps_per_second

pub const streak_radius = 3.5

pub type Stage = waiting | rolling | finished | dust

// Roughly, sharp corners can hang from a roof, dulled ones can climb a wall, and blunt ones can't.
pub table Corners | title: Str | least_bite: F64 {
  sharp           | "Sharp"    | 0.8
  dulled          | "Dulled"   | 0.4
  blunt           | "Blunt"    | 0.12
  gone            | "Gone"     | 0.0
}

pub type Run {
  pub readonly cavern: Cavern,
  pub readonly offer: Offer,
  pub readonly world: World,
  pub readonly stage: Stage = :waiting,
  pub readonly glowworms_left: List<Vector>,
  // Where the stone has left its powder on harder rock. This is only for show.
  pub readonly streaks: List<Vector> = [],
  steps: Int = 0,
  // The stone's pose at the start, and after each step that hasn't been taken back.
  way: Way,
  // The step at which the stone last touched each mineral.
  last_touched: Map<Mineral, Int> = Map(),
}
  // The mineral that the page names, and ranks on its scale, is the one that's rolled.
  claim @world.stone.mineral == @offer.stone
  // The way leads from this run's start, at rest, to the stone as it is now.
  claim @way.size > 0 and identical(@way.at(0), Pose { body: Body { position: @cavern.start } })
  claim identical(@way.last(), @world.pose())

pub fn Run.new(take cavern: Cavern, offer: Offer) -> Run {
  claim result.offer == offer and identical(result.cavern, cavern)
  claim result.way.size == 1

  world = World(Crystal(offer.stone, cavern.cut), cavern.untouched_rock(), cavern.start)
  Run { way: Way(world.pose()), world, glowworms_left: cavern.glowworms, cavern, offer }
}

// Nothing moves or wears until the player's first turn, or after the end.
pub fn Run.step(edit self, turn: Turn) -> List<Touch> {
  claim is_worn_from(@world.stone, old @world.stone)
  claim is_carved_from(@world.hill, old @world.hill)
  claim spares_hard_rock(@world.hill, old @world.hill, @world.stone.mineral.hardness)
  claim is_ground_at(result, @world.stone, old @world.stone, old @world.hill)
  claim is_carved_at(result, @world.hill, old @world.hill, @world.stone.mineral)
  claim @offer == old @offer and identical(@cavern, old @cavern)
  claim if old @is_over() { identical(self, old self) }

  // The way grows by one pose for each step on the clock.
  claim if @stage == :waiting or old @is_over() {
    identical(self, old self)
  } else {
    @steps == old @steps + 1 and @way.size == old @way.size + 1 and is_start_of(old @way, @way)
  }

  if @stage == :waiting and turn != :coast { @stage = :rolling }
  if @stage != :rolling { return [] }

  touches = @world.step(turn)
  @steps += 1
  @way.add(@world.pose())
  for touch in touches {
    @last_touched[touch.ground] = @steps
    if @offer.stone.against(touch.ground) == :softer { add_streak(edit @streaks, touch) }
  }

  here = @position()
  @glowworms_left.retain(glowworm => glowworm.distance(here) > glowworm_reach)
  if @world.stone.shortest_spoke() < thinnest_spoke { @stage = :dust }
  if @cavern.exit.distance(here) < exit_reach { @stage = :finished }
  touches
}

// Puts the stone back where it was five seconds ago along its way, or else at the start.
pub fn Run.take_back(edit self) {
  claim if old @stage == :rolling {
    @way.size == max(1, old @way.size - 5 * steps_per_second) and is_start_of(@way, old @way)
  } else {
    identical(self, old self)
  }

  // It never turns the clock back or stops it, and never costs a glowworm.
  claim @tenths() == old @tenths() and @steps == old @steps and @stage == old @stage
  claim identical(@glowworms_left, old @glowworms_left)

  // The crystal regains nothing, and neither does the hill. It's still the same run.
  claim identical(@world.stone, old @world.stone) and identical(@world.hill, old @world.hill)
  claim @offer == old @offer and identical(@cavern, old @cavern)

  if @stage != :rolling { return }
  @way.truncate(max(1, @way.size - take_back_steps))
  @world.return_to(@way.last())
  @last_touched.clear()
}

// The line that the stone's way makes on a map.
pub fn Run.trail(self) -> List<Vector> {
  var points: List<Vector> = [@cavern.start]
  for i in 0..@way.size {
    place = @way.at(i).body.position
    if points[points.size - 1].distance(place) > trail_stride { points.push(place) }
  }

  points
}

fn add_streak(edit streaks: List<Vector>, touch: Touch) {
  place = touch.point.minus(touch.normal.times(streak_radius))
  recent = streaks[max(0, streaks.size - 50)..]
  if recent.all(streak => streak.distance(place) > streak_radius) { streaks.push(place) }
}

pub fn Run.is_over(self) -> Bool { @stage is :finished | :dust }
pub fn Run.position(self) -> Vector { @world.body.position }
pub fn Run.tenths(self) -> Int { @steps * 10 / steps_per_second }
pub fn Run.steps_taken_back(self) -> Int { @steps + 1 - @way.size }
pub fn Run.glowworms_found(self) -> Int { @cavern.glowworms.size - @glowworms_left.size }

// This rounds down, so only an unworn stone is 100%.
pub fn Run.percent_kept(self) -> Int { (@world.stone.share_kept() * 100.0).to_int_clamped(0, 100) }

pub fn Run.corners(self) -> Corners {
  bite = @world.stone.bite()
  Corners.all.first_where(corners => bite >= corners.least_bite) else :gone
}

// A jagged stone hops along, so a touch counts for a third of a second.
pub fn Run.is_touching(self, mineral: Mineral) -> Bool {
  @last_touched.get(mineral) is some(step) and @steps - step < steps_per_second / 3
}

pub fn Run.nearest_sign(self) -> Text? {
  claim if result is some(text) {
    any sign in @cavern.signs { sign.text == text and sign.stones.has(@offer.stone) }
  }

  true_signs = @cavern.signs.filter(other => other.stones.has(@offer.stone))
  sign = try true_signs.min_by(other => other.at.distance(@position()))
  if sign.at.distance(@position()) < sign_reach { sign.text } else { none }
}
