// A stone on a hill, and one step of their rolling and wearing.
import ./body { Body, Load }
import ./contact { Contact }
import ./crystal { Crystal, spoke_count }
import ./handling { Turn }
import ./length { to_mm }
import ./mineral { Mineral, any_rock }
import ./rock { Arm, Rock, has_same_grain, is_carved_from }
import ./surface
import ./vector { Vector }
import ./wear { Scrape, is_worn_from, spares_hard_rock }

pub type World {
  pub readonly stone: Crystal,
  pub readonly hill: Rock,
  pub readonly body: Body,
  // Which way the stone's corners are pulling it, and how firmly, from 0 to 1.
  hold: Vector = Vector {},
}

// Where the stone is, and how it's lying, moving and clinging. Its shape is no part of this.
pub data Pose { body: Body, hold: Vector = Vector {} }

// A contact that has happened. Touches alone push the stone, wear it and wear the rock.
pub data Touch { scrape: Scrape, ground: Mineral, point: Vector, normal: Vector, impulse: Vector }

pub fn Touch.mm_lost(self) -> F64 { to_mm(@scrape.loss) }

pub fn World.new(take stone: Crystal, take hill: Rock, start: Vector) -> World {
  World { stone, hill, body: Body { position: start } }
}

pub fn World.pose(self) -> Pose { Pose { body: @body, hold: @hold } }

// The stone and the rock only ever shrink, so there's room for the stone wherever it has been.
pub fn World.return_to(edit self, pose: Pose) {
  @body = pose.body
  @hold = pose.hold
}

// The stone's one outline, which is both what collides and what's drawn.
pub fn World.outline(self) -> List<Vector> { @stone.outline(@body.position, @body.angle) }

// It comes from what's left of the stone, and owes nothing to the shape that the stone began with.
pub proof fn outline_is_worn(a: World, b: World) {
  claim if identical(a.stone.spokes, b.stone.spokes) and identical(a.body, b.body) {
    identical(a.outline(), b.outline())
  }
}

pub fn World.step(edit self, turn: Turn) -> List<Touch> {
  claim is_worn_from(@stone, old @stone)
  claim is_carved_from(@hill, old @hill)
  claim spares_hard_rock(@hill, old @hill, @stone.mineral.hardness)
  claim is_ground_at(result, @stone, old @stone, old @hill)
  claim is_carved_at(result, @hill, old @hill, @stone.mineral)

  // Collisions use the outline as it was when the step began, which is the one that's drawn.
  claim before contact.find(outline, hub, hill, firm, _) {
    identical(outline, old @outline())
      and identical(hub, old @body.position)
      and identical(hill, old @hill)
      and firm == old @stone.mineral
  }

  // Every contact that's found is resolved, and the touches are just those that push or overlap.
  claim last contact.find returned contacts
    and last Body.resolve(_, loads, _) returned _
    and loads.size == contacts.size
    and every i, load in loads { identical(load.contact, contacts[i]) }
    and are_touches_of(result, loads, old @hill)

  // The rock pushes the stone by those touches alone. Its hold on the corners is in `unhindered`.
  claim identical(@body, struck_by(old @unhindered(turn), result, old @inertia()).moved())

  inertia = @inertia()
  var pushed = @unhindered(turn)
  travel = pushed.travel(@stone.longest_spoke())
  contacts = contact.find(@outline(), @body.position, @hill, @stone.mineral, travel: travel)
  var loads = contacts.map(found => @load(found))
  pushed.resolve(edit loads, inertia)

  // Rock can't be felt from inside it. So it stops giving way before it would swallow the hub.
  if @is_sinking(pushed, loads) {
    loads = contacts.map(found => Load { ..@load(found), strength: F64.infinity() })
    pushed.resolve(edit loads, inertia)
  }

  loads.retain(load => load.is_touching())
  touches = loads.map(load => @touch(load, turn))

  for done, touch in touches {
    invariant identical(pushed, struck_by(old @unhindered(turn), touches[..done], inertia))

    pushed = pushed.struck(touch.impulse, touch.point, inertia)
  }

  @body = pushed.moved()
  @hold = handling.next_hold(@hold, @fresh_hold(loads), turn)
  wear_at(touches, edit @stone, edit @hill)
  touches
}

// The body after a step's gravity, hold and torque, before the rock has pushed back.
fn World.unhindered(self, turn: Turn) -> Body {
  var free = @body
  handling.accelerate(edit free, turn, @hold, @stone.bite(), @stone.longest_spoke())
  free
}

// Whether these loads would let the hub into the rock in this step.
fn World.is_sinking(self, free: Body, loads: [Load]) -> Bool {
  var trial = copy free
  for load in loads { trial.velocity = trial.velocity.plus(load.impulse()) }
  surface.is_solid(@hill, trial.moved().position, any_rock)
}

fn World.inertia(self) -> F64 {
  radius = @stone.longest_spoke()
  0.4 * radius * radius
}

spec fn struck_by(start: Body, touches: [Touch], inertia: F64) -> Body {
  last = touches.last() else return start
  struck_by(start, touches[..touches.size - 1], inertia).struck(last.impulse, last.point, inertia)
}

// There's one touch for each contact that pushes the stone or overlaps it, and no other.
spec fn are_touches_of(touches: [Touch], loads: [Load], hill: Rock) -> Bool {
  felt = loads.filter(load => load.push > 0.0 or load.contact.gap <= 0.0)
  touches.size == felt.size and every i, touch in touches {
    found = felt[i].contact
    touch.scrape.spoke == found.spoke
      and touch.scrape.arm == found.arm
      and hill.grains.get(found.arm.grain) == some(some(touch.ground))
      and identical(touch.point, found.point)
      and identical(touch.impulse, felt[i].impulse())
  }
}

fn wear_at(touches: [Touch], edit stone: Crystal, edit hill: Rock) {
  claim is_worn_from(stone, old stone) and is_carved_from(hill, old hill)
  claim spares_hard_rock(hill, old hill, stone.mineral.hardness)
  claim is_ground_at(touches, stone, old stone, old hill)
  claim is_carved_at(touches, hill, old hill, stone.mineral)

  for done, touch in touches {
    invariant is_worn_from(stone, old stone) and is_carved_from(hill, old hill)
    invariant spares_hard_rock(hill, old hill, stone.mineral.hardness)
    invariant is_ground_at(touches[..done], stone, old stone, old hill)
    invariant is_carved_at(touches[..done], hill, old hill, stone.mineral)

    wear.apply(edit stone, edit hill, touch.scrape)
  }
}

// The stone's half of the wear rule. Each spoke that has touched harder rock is shorter, if it had
// any length left, and every other spoke is as it was.
pub spec fn is_ground_at(touches: [Touch], after: Crystal, before: Crystal, hill: Rock) -> Bool {
  every spoke in 0..spoke_count {
    if any touch in touches {
      touch.scrape.spoke == spoke and is_harder(hill, touch, before.mineral)
    } {
      after.spokes[spoke] < max(1, before.spokes[spoke])
    } else {
      after.spokes[spoke] == before.spokes[spoke]
    }
  }
}

// The rock's half. Each arm of softer rock that's been touched is shorter, or its grain is gone.
// Every other arm is as it was, and so is every other grain.
pub spec fn is_carved_at(touches: [Touch], after: Rock, before: Rock, stone: Mineral) -> Bool {
  every arm: Arm {
    if any touch in touches { touch.scrape.arm == arm and is_softer(before, touch, stone) } {
      after.reach(arm) < before.reach(arm) or after.grains.get(arm.grain) is some(none)
    } else {
      after.reach(arm) == before.reach(arm)
    }
  }
    and every grain: Int {
      has_same_grain(after, before, grain) or any touch in touches {
        touch.scrape.arm.grain == grain and is_softer(before, touch, stone)
      }
    }
}

spec fn is_harder(hill: Rock, touch: Touch, stone: Mineral) -> Bool {
  hill.grains.get(touch.scrape.arm.grain) is some(some(ground)) and ground.hardness > stone.hardness
}

spec fn is_softer(hill: Rock, touch: Touch, stone: Mineral) -> Bool {
  hill.grains.get(touch.scrape.arm.grain) is some(some(ground)) and ground.hardness < stone.hardness
}

fn World.ground(self, found: Contact) -> Mineral {
  @hill.grains[found.arm.grain] else panic("a contact is always with a solid grain")
}

// Only a sharp corner grips, and only in softer rock.
fn World.grip(self, found: Contact) -> F64 {
  if @lead(found) > 0 { min(1.0, 1.4 * @stone.sharpness(found.spoke)) } else { 0.0 }
}

// How much harder the stone is than the rock at a contact.
fn World.lead(self, found: Contact) -> Int { @stone.mineral.hardness - @ground(found).hardness }

fn World.load(self, found: Contact) -> Load {
  Load {
    contact: found,
    friction: handling.friction(@grip(found)),
    strength: handling.strength(@lead(found)),
  }
}

fn World.fresh_hold(self, loads: [Load]) -> Vector {
  var direction = Vector {}, firmest = 0.0
  for load in loads {
    grip = @grip(load.contact)
    direction = direction.plus(load.contact.point.minus(@body.position).times(grip))
    firmest = max(firmest, grip)
  }

  direction.unit().times(firmest)
}

fn World.touch(self, load: Load, turn: Turn) -> Touch {
  found = load.contact
  ground = @ground(found)
  loss = handling.loss(@body, load, turn, @lead(found), @stone.exposure(found.spoke))
  Touch {
    scrape: Scrape { spoke: found.spoke, arm: found.arm, loss },
    ground,
    point: found.point,
    normal: found.normal,
    impulse: load.impulse(),
  }
}
