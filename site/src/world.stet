// A stone on a hill, and one step of their rolling and wearing.
import ./body { Body, Load }
import ./contact { Contact }
import ./crystal { Crystal }
import ./handling { Turn }
import ./length { to_mm }
import ./mineral { Mineral }
import ./rock { Rock }
import ./vector { Vector }
import ./wear { Scrape, is_worn_from, spares_hard_rock }

pub type World {
  pub readonly stone: Crystal,
  pub readonly hill: Rock,
  pub readonly body: Body,
  // Which way the stone's corners are pulling it, and how firmly, from 0 to 1.
  hold: Vector = Vector {},
}

// A contact that has happened, for the dust and the sound.
pub data Touch { scrape: Scrape, ground: Mineral, point: Vector, normal: Vector }

pub fn Touch.mm_lost(self) -> F64 { to_mm(@scrape.loss) }

pub fn World.new(take stone: Crystal, take hill: Rock, start: Vector) -> World {
  World { stone, hill, body: Body { position: start } }
}

// The stone's one outline, which is both what collides and what's drawn.
pub fn World.outline(self) -> List<Vector> { @stone.outline(@body.position, @body.angle) }

pub fn World.step(edit self, turn: Turn) -> List<Touch> {
  claim is_worn_from(@stone, old @stone)
  claim spares_hard_rock(@hill, old @hill, @stone.mineral.hardness)

  // The stone wears wherever it has touched harder rock, and not at all if it has touched none.
  claim every touch in result {
    if is_harder(old @hill, touch, @stone.mineral) {
      @stone.spokes[touch.scrape.spoke] < max(1, old @stone.spokes[touch.scrape.spoke])
    }
  }

  claim identical(@stone, old @stone)
    or any touch in result { is_harder(old @hill, touch, @stone.mineral) }

  // Collisions use the outline as it was when the step began, which is the one that's drawn.
  claim before contact.find(outline, _, _, _) { identical(outline, old @outline()) }

  arriving = @body
  radius = @stone.longest_spoke()
  handling.accelerate(edit @body, turn, @hold, @stone.bite(), radius)

  contacts = contact.find(@outline(), @body.position, @hill, @stone.mineral)
  var loads = contacts.map(found => @load(found))
  @body.resolve(edit loads, 0.4 * radius * radius)
  @body.move()

  loads.retain(load => load.is_touching())
  @hold = handling.next_hold(@hold, @fresh_hold(loads), turn)
  touches = loads.map(load => @touch(arriving, load, turn))
  wear_at(touches, edit @stone, edit @hill)
  touches
}

fn wear_at(touches: [Touch], edit stone: Crystal, edit hill: Rock) {
  spec is_safe = every touch in touches { not is_harder(old hill, touch, old stone.mineral) }
  claim if is_safe { identical(stone, old stone) }

  for touch in touches {
    invariant if is_safe { identical(stone, old stone) }
    invariant is_worn_from(stone, old stone)
    invariant spares_hard_rock(hill, old hill, stone.mineral.hardness)
    invariant every i in 0..hill.grains.size {
      hill.grains[i] is none or hill.grains[i] == old hill.grains[i]
    }

    wear.apply(edit stone, edit hill, touch.scrape)
  }
}

spec fn is_harder(hill: Rock, touch: Touch, stone: Mineral) -> Bool {
  hill.grains.get(touch.scrape.arm.grain) is some(some(ground)) and ground.hardness > stone.hardness
}

fn World.ground(self, found: Contact) -> Mineral {
  @hill.grains[found.arm.grain] else panic("a contact is always with a solid grain")
}

// Only a sharp corner grips, and only in softer rock.
fn World.grip(self, found: Contact) -> F64 {
  if @lead(found) > 0 { min(1.0, 1.4 * @stone.sharpness(found.spoke)) } else { 0.0 }
}

// How much harder the stone is than the rock at a contact.
fn World.lead(self, found: Contact) -> Int { @stone.mineral.hardness - @ground(found).hardness }

fn World.load(self, found: Contact) -> Load {
  Load {
    contact: found,
    friction: handling.friction(@grip(found)),
    strength: handling.strength(@lead(found)),
  }
}

fn World.fresh_hold(self, loads: [Load]) -> Vector {
  var direction = Vector {}, firmest = 0.0
  for load in loads {
    grip = @grip(load.contact)
    direction = direction.plus(load.contact.point.minus(@body.position).times(grip))
    firmest = max(firmest, grip)
  }

  direction.unit().times(firmest)
}

fn World.touch(self, arriving: Body, load: Load, turn: Turn) -> Touch {
  found = load.contact
  ground = @ground(found)
  loss = handling.loss(arriving, load, turn, @lead(found), @stone.exposure(found.spoke))
  Touch {
    scrape: Scrape { spoke: found.spoke, arm: found.arm, loss },
    ground,
    point: found.point,
    normal: found.normal,
  }
}
