// Nothing here can wear a topaz, so it will never fit a gap, and has to make its own way.
import ../cavern { Cavern, Offer, Sign }
import ../cuts
import ../layer { block, gallery, hollow, stratum, vein }
import ../vector { Vector }

pub fn plan() -> Cavern {
  Cavern {
    title: "Harder Than the Hill",
    offers: [Offer { stone: :topaz, par_seconds: 46, par_percent: 100 }],
    cut: cuts.dogtooth,
    width: 6400,
    height: 2400,
    bedrock: :topaz,
    layers: [
      stratum(:quartz, [(400, 800), (1300, 900)], 100, 240),
      stratum(:quartz, [(500, 1700), (1900, 1600), (3000, 1950)], 130, 150),
      stratum(:talc, [(400, 2100), (1800, 2150)], 70, 90),
      stratum(:calcite, [(4800, 500), (6000, 1000)], 130, 170),
      vein(:calcite, [(1450, 880), (1650, 430), (1980, 430), (1980, 1150), (1450, 1120)]),
      vein(:quartz, [(2900, 950), (3500, 400), (4000, 400), (4000, 1300), (2900, 1280)]),
      stratum(:talc, [(4250, 1900), (4900, 2040)], 90, 170),
      gallery([(200, 800), (800, 800), (1300, 920), (1800, 940)], 420),
      hollow([
        (1300, 620), (1450, 330), (2500, 330), (2750, 700), (2350, 850), (2350, 480), (1800, 480),
        (1800, 700),
      ]),
      hollow([(1700, 885), (2500, 900), (2500, 950), (1700, 936)]),
      block(:talc, [(2060, 310), (2220, 310), (2220, 500), (2060, 500)]),
      gallery([(2350, 950), (2900, 1060), (3600, 1080)], 380),
      hollow(
        [
          (3150, 800), (3300, 250), (4100, 200), (4450, 600), (4400, 1750), (3950, 1750),
          (3950, 520), (3600, 520), (3600, 900),
        ],
        curve: 100.0,
      ),
      gallery([(3950, 1820), (4400, 1960), (5000, 2050), (5700, 2070), (6200, 2080)], 380),
      block(:calcite, [(5310, 1870), (5400, 1870), (5400, 2085), (5310, 2080)]),
      block(:quartz, [(5370, 1870), (5430, 1870), (5430, 2085), (5370, 2085)]),
      block(:topaz, [(4950, 1600), (5100, 1910), (5560, 1925), (5680, 1620)]),
    ],
    start: Vector(600.0, 752.0),
    exit: Vector(6000.0, 2000.0),
    glowworms: [Vector(2140.0, 400.0), Vector(2420.0, 900.0), Vector(4000.0, 1150.0)],
    signs: [
      Sign(600, 750, "You're topaz. Nothing in this hill can scratch you."),
      Sign(1650, 850, "You'll never wear down to fit that crack. Make your own way."),
      Sign(3400, 1000, "Even quartz is soft to you."),
    ],
  }
}
