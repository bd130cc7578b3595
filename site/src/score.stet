// What a finished run is judged by.
import ./cavern { Cavern }
import ./run { Run }

pub data Score { tenths: Int, percent_kept: Int, glowworms: Int }
  where tenths >= 0 and 0 <= percent_kept <= 100 and glowworms >= 0

pub type Award = swift | whole | bright

pub fn Score.new(run: Run) -> Score {
  Score { tenths: run.tenths(), percent_kept: run.percent_kept(), glowworms: run.glowworms_found() }
}

pub fn Score.earns(self, award: Award, cavern: Cavern) -> Bool {
  match award {
    :swift => @tenths <= Int(cavern.par_seconds) * 10
    :whole => @percent_kept >= cavern.par_percent
    :bright => @glowworms >= cavern.glowworms.size
  }
}
