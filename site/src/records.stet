// The player's best figures with each cavern's stones, which the browser keeps.
import json { Json }
import storage
import ./cavern { Offer }
import ./caverns { CavernName }
import ./mineral { Mineral }
import ./score { Award, Score }

data Records { best: Map<Text, Score> = Map() }
Records is Json

// A cavern with one stone has always been saved under its own name.
fn key_of(cavern: CavernName, stone: Mineral) -> Text {
  if cavern.has_choice() { "{cavern.name}/{stone.name}" } else { cavern.name }
}

fn Records.best_in(self, cavern: CavernName, stone: Mineral) -> Score? {
  @best.get(key_of(cavern, stone))
}

fn Records.add(edit self, cavern: CavernName, stone: Mineral, latest: Score) {
  // Nothing that's been won is lost, here or in another cavern.
  claim every other, before in old @best {
    @best.get(other) is some(kept) and is_as_good(kept, before)
  }

  claim @best_in(cavern, stone) is some(kept) and is_as_good(kept, latest)
  claim @best_in(cavern, stone) == latest.best_with(old @best_in(cavern, stone) else latest)

  // A run counts for no other cavern, and for no other of this cavern's stones.
  claim every place: CavernName {
    every rolled: Mineral {
      if place != cavern or (cavern.has_choice() and rolled != stone) {
        @best_in(place, rolled) == old @best_in(place, rolled)
      }
    }
  }

  @best[key_of(cavern, stone)] = latest.best_with(@best_in(cavern, stone) else latest)
}

spec fn is_as_good(one: Score, other: Score) -> Bool {
  one.tenths <= other.tenths
    and one.percent_kept >= other.percent_kept
    and one.glowworms >= other.glowworms
}

live saved = storage.slot("records", Records {})

pub fn best_in(cavern: CavernName, stone: Mineral) -> Score? { @saved.value.best_in(cavern, stone) }

pub fn stars_in(cavern: CavernName, offer: Offer) -> Int {
  best = best_in(cavern, offer.stone) else return 0
  plan = cavern.plan()
  Award.all.count(award => best.earns(award, plan, offer))
}

pub fn add(cavern: CavernName, stone: Mineral, latest: Score) {
  @saved.change(it => it.add(cavern, stone, latest))
}
