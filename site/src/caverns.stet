// The caverns, in the order that they're meant to be played.
import ./cavern { Cavern }
import ./caverns/first_scratch

pub type CavernName = | first_scratch

pub fn CavernName.plan(self) -> Cavern {
  match self {
    :first_scratch => first_scratch.plan()
  }
}

pub fn CavernName.next(self) -> CavernName? { CavernName.all.get(Int(self) + 1) }
