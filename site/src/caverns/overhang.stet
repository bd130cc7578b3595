// The way across the chasm is along its roof.
import ../cavern { Cavern, Offer, Sign }
import ../cuts
import ../layer { block, gallery, hollow, stratum, vein }
import ../vector { Vector }

pub fn plan() -> Cavern {
  Cavern {
    title: "The Overhang",
    offers: [Offer { stone: :quartz, par_seconds: 19, par_percent: 90 }],
    cut: cuts.cluster,
    width: 5800,
    height: 2500,
    bedrock: :quartz,
    layers: [
      stratum(:calcite, [(400, 330), (1300, 250), (1900, 200)], 90, 110),
      stratum(:talc, [(4500, 1500), (5000, 1750), (5400, 2150)], 100, 130),
      vein(:calcite, [(4900, 150), (5650, 150), (5680, 1200), (4950, 1180)]),
      vein(:talc, [(2750, 130), (4950, 120), (4950, 680), (2750, 680)]),
      vein(:topaz, [(2350, 150), (2780, 130), (2780, 680), (2400, 700)]),
      stratum(:topaz, [(1600, 2150), (2900, 2050), (3900, 1850)], 110, 170),
      stratum(:topaz, [(2050, 1130), (2600, 1000)], 60, 150),
      vein(:calcite, [(1050, 800), (1600, 800), (1850, 1150), (1750, 1380), (1050, 1400)]),
      hollow(
        [
          (5400, 950), (4000, 950), (4060, 1700), (3300, 1850), (3130, 1250), (3150, 960),
          (2650, 980), (2000, 1160), (1500, 1170), (1500, 860), (1150, 860), (1150, 2000),
          (650, 2000), (700, 620), (1400, 480), (2100, 560), (2600, 420), (3150, 400), (3600, 450),
          (4100, 380), (4600, 470), (5000, 380), (5400, 400),
        ],
        curve: 120.0,
      ),
      gallery([(200, 2260), (1300, 2200), (2900, 2050), (3700, 1930), (4060, 1720)], 340),
      block(:topaz, [(1850, 1740), (1980, 2070), (2040, 2063), (2450, 1930), (2560, 1680)]),
    ],
    start: Vector(4700.0, 897.0),
    exit: Vector(400.0, 2170.0),
    glowworms: [Vector(3600.0, 495.0), Vector(4120.0, 890.0), Vector(1650.0, 2120.0)],
    signs: [
      Sign(4700, 900, "The way out is to the left, over a chasm. Go right, and up."),
      Sign(5100, 430, "Sharp corners can hang from a soft roof. Keep turning the same way."),
      Sign(2750, 700, "You're across. Let go to drop, and then turn left."),
      Sign(1650, 1100, "If your corners are too blunt for this wall, go back to the chasm."),
      Sign(3600, 1850, "The low road is quick, but it's all topaz, and a tight fit."),
    ],
  }
}
