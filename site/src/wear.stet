// The game's central rule: every contact wears the mineral with the lower hardness number, and
// equal numbers leave both unchanged.
import ./crystal { Crystal, Spoke, spoke_count }
import ./length { Loss }
import ./rock { Arm, Rock, has_same_grain, is_carved_from }

// One place where the crystal and the rock touch. The physics says how much is lost there, but has
// no say in who loses it.
pub data Scrape { spoke: Spoke, arm: Arm, loss: Loss }

pub fn apply(edit stone: Crystal, edit hill: Rock, scrape: Scrape) {
  require 0 <= scrape.arm.grain < hill.grains.size

  claim if old hill.grains[scrape.arm.grain] is some(ground) {
    if stone.mineral.hardness < ground.hardness {
      identical(hill, old hill)
        and stone.spokes[scrape.spoke] == max(0, old stone.spokes[scrape.spoke] - scrape.loss)
    } else if ground.hardness < stone.mineral.hardness {
      identical(stone, old stone)
        and hill.reach(scrape.arm) == max(0, old hill.reach(scrape.arm) - scrape.loss)
    } else {
      identical(stone, old stone) and identical(hill, old hill)
    }
  }

  claim is_worn_from(stone, old stone)
  claim is_carved_from(hill, old hill)
  claim spares_hard_rock(hill, old hill, stone.mineral.hardness)

  // Another contact in the same instant may have crumbled this grain already.
  ground = hill.grains[scrape.arm.grain] else return
  match stone.mineral.against(ground) {
    :softer => stone.grind(scrape.spoke, scrape.loss)
    :harder => hill.carve(scrape.arm, scrape.loss)
    :equal => {}
  }
}

// It's the same stone as before, and it hasn't grown in any direction.
pub spec fn is_worn_from(after: Crystal, before: Crystal) -> Bool {
  after.mineral == before.mineral
    and after.first_spokes == before.first_spokes
    and every i in 0..spoke_count { after.spokes[i] <= before.spokes[i] }
}

// Nothing has changed but grains that were softer than `hardness`. So air stays air, too.
pub spec fn spares_hard_rock(after: Rock, before: Rock, hardness: Int) -> Bool {
  after.grains.size == before.grains.size and every grain in 0..before.grains.size {
    has_same_grain(after, before, grain)
      or (before.grains[grain] is some(ground) and ground.hardness < hardness)
  }
}
