// Three bowls of topaz, each with a narrower drain than the last.
import ../cavern { Cavern, Offer, Sign }
import ../cuts
import ../layer { gallery, hollow, stratum, vein }
import ../vector { Vector }

pub fn plan() -> Cavern {
  Cavern {
    title: "The Mill",
    offers: [Offer { stone: :quartz, par_seconds: 26, par_percent: 58 }],
    cut: cuts.burr,
    width: 4200,
    height: 3500,
    bedrock: :topaz,
    layers: [
      stratum(:quartz, [(300, 1150), (1000, 1300), (1400, 1750)], 110, 130),
      stratum(:talc, [(3000, 420), (3800, 800)], 130, 170),
      stratum(:quartz, [(3300, 2150), (3900, 2450)], 110, 150),
      stratum(:calcite, [(350, 2750), (900, 3150), (1900, 3330)], 90, 90),
      stratum(:quartz, [(550, 640), (1150, 680)], 80, 170),
      vein(:calcite, [(60, 150), (420, 150), (480, 850), (60, 850)]),
      vein(:talc, [(380, 80), (1750, 80), (1750, 400), (380, 400)]),
      hollow(
        [
          (200, 640), (1150, 660), (1600, 900), (1900, 990), (2200, 900), (2450, 550), (2200, 300),
          (1500, 260), (900, 300), (200, 240),
        ],
        curve: 110.0,
      ),
      gallery(
        [(1750, 1400), (2300, 1500), (2700, 1720), (3000, 1810), (3300, 1720), (3650, 1480)],
        300,
      ),
      gallery(
        [(700, 2250), (1100, 2530), (1400, 2620), (1700, 2530), (2300, 2350), (3150, 2230)],
        300,
      ),
      gallery(
        [(1250, 3030), (2000, 3130), (2700, 3280), (3100, 3280), (3400, 3200), (4000, 3220)],
        310,
      ),
      hollow([(1780, 900), (2020, 900), (1942, 1050), (1942, 1250), (1858, 1250), (1858, 1050)]),
      hollow([(2890, 1720), (3110, 1720), (3035, 1870), (3035, 2060), (2965, 2060), (2965, 1870)]),
      hollow([(1300, 2530), (1500, 2530), (1429, 2680), (1429, 2860), (1371, 2860), (1371, 2680)]),
    ],
    start: Vector(750.0, 600.0),
    exit: Vector(3800.0, 3140.0),
    glowworms: [Vector(1400.0, 320.0), Vector(3470.0, 1550.0), Vector(880.0, 2330.0)],
    signs: [
      Sign(750, 600, "If there's anything that you want to climb for, do it now."),
      Sign(1900, 950, "Spin in the drain until you're small enough to drop through."),
      Sign(2900, 1750, "Ease off, or you'll skip over the drain."),
    ],
  }
}
