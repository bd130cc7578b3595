// The player's best figures in each cavern, which the browser keeps.
import json { Json }
import storage
import ./caverns { CavernName }
import ./score { Score }

data Records { best: Map<Text, Score> = Map() }
Records is Json

live saved = storage.slot("records", Records {})

pub fn best_in(cavern: CavernName) -> Score? { @saved.value.best.get(cavern.name) }

pub fn add(cavern: CavernName, latest: Score) {
  @saved.change(it => it.best[cavern.name] = latest.best_with(it.best.get(cavern.name) else latest))
}
