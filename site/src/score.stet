// What a finished run is judged by.
import json { Json }
import ./cavern { Cavern, Offer }
import ./run { Run }

pub data Score { tenths: Int, percent_kept: Int, glowworms: Int }
  where tenths >= 0 and 0 <= percent_kept <= 100 and glowworms >= 0

pub Score is Json

pub type Award = swift | whole | bright

pub fn Score.new(run: Run) -> Score {
  Score { tenths: run.tenths(), percent_kept: run.percent_kept(), glowworms: run.glowworms_found() }
}

pub fn Score.earns(self, award: Award, cavern: Cavern, offer: Offer) -> Bool {
  match award {
    :swift => @tenths <= Int(offer.par_seconds) * 10
    :whole => @percent_kept >= offer.par_percent
    :bright => @glowworms >= cavern.glowworms.size
  }
}

// The awards pull different ways, so each figure keeps its own best.
pub fn Score.best_with(self, other: Score) -> Score {
  Score {
    tenths: min(@tenths, other.tenths),
    percent_kept: max(@percent_kept, other.percent_kept),
    glowworms: max(@glowworms, other.glowworms),
  }
}

// A record has just the awards that its runs have earned.
pub proof fn keeps_awards(a: Score, b: Score, award: Award, cavern: Cavern, offer: Offer) {
  claim a.best_with(b).earns(award, cavern, offer)
    == (a.earns(award, cavern, offer) or b.earns(award, cavern, offer))
}
