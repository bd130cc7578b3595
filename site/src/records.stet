// The player's best figures in each cavern, which the browser keeps.
import json { Json }
import storage
import ./caverns { CavernName }
import ./score { Score }

data Records { best: Map<Text, Score> = Map() }
Records is Json

fn Records.add(edit self, name: Str, latest: Score) {
  // Nothing that's been won is lost, here or in another cavern.
  claim every other, before in old @best {
    @best.get(other) is some(kept) and is_as_good(kept, before)
  }

  claim @best.get(name) is some(kept) and is_as_good(kept, latest)

  @best[name] = latest.best_with(@best.get(name) else latest)
}

spec fn is_as_good(one: Score, other: Score) -> Bool {
  one.tenths <= other.tenths
    and one.percent_kept >= other.percent_kept
    and one.glowworms >= other.glowworms
}

live saved = storage.slot("records", Records {})

pub fn best_in(cavern: CavernName) -> Score? { @saved.value.best.get(cavern.name) }

pub fn add(cavern: CavernName, latest: Score) { @saved.change(it => it.add(cavern.name, latest)) }
