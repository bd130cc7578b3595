// The caverns, in the order that they're meant to be played.
import ./cavern { Cavern, Offer }
import ./caverns/assay
import ./caverns/first_scratch
import ./caverns/harder_than_the_hill
import ./caverns/like_for_like
import ./caverns/long_jump
import ./caverns/mill
import ./caverns/overhang
import ./caverns/parting
import ./caverns/sieve

pub type CavernName =
  | first_scratch
  | like_for_like
  | long_jump
  | overhang
  | mill
  | harder_than_the_hill
  | parting
  | sieve
  | assay

pub fn CavernName.plan(self) -> Cavern {
  match self {
    :first_scratch => first_scratch.plan()
    :like_for_like => like_for_like.plan()
    :long_jump => long_jump.plan()
    :overhang => overhang.plan()
    :mill => mill.plan()
    :harder_than_the_hill => harder_than_the_hill.plan()
    :parting => parting.plan()
    :sieve => sieve.plan()
    :assay => assay.plan()
  }
}

pub fn CavernName.softest(self) -> Offer { @plan().offers[0] }

// A plan is slow to lay out, so these are found once, as the page is built.
const with_choice: List<CavernName> = CavernName.all.filter(name => name.plan().offers.size > 1)

pub fn CavernName.has_choice(self) -> Bool { with_choice.has(self) }

pub fn CavernName.next(self) -> CavernName? { CavernName.all.get(Int(self) + 1) }
