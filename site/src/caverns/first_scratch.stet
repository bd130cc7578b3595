// One lesson at a time: a soft floor, a soft wall, a hard slope and a gap.
import ../cavern { Cavern, Offer, Sign }
import ../cuts
import ../layer { block, gallery, hollow, stratum, vein }
import ../vector { Vector }

pub fn plan() -> Cavern {
  Cavern {
    title: "First Scratch",
    offers: [Offer { stone: :fluorite, par_seconds: 20, par_percent: 65 }],
    cut: cuts.burr,
    width: 7400,
    height: 2200,
    bedrock: :quartz,
    layers: [
      stratum(:calcite, [(800, 130), (1200, 190), (1700, 300)], 80, 130),
      vein(:talc, [(60, 270), (300, 280), (300, 700), (50, 700)]),
      stratum(:topaz, [(300, 1150), (1700, 1280), (3300, 1200), (4900, 1650)], 120, 110),
      stratum(:calcite, [(400, 1750), (2200, 1700), (4200, 2000)], 90, 70),
      stratum(:talc, [(3900, 380), (4900, 600), (5600, 900)], 150, 120),
      stratum(:topaz, [(5600, 330), (7100, 740)], 100, 140),
      stratum(:talc, [(270, 620), (800, 620), (1400, 780), (1850, 800)], 110, 210),
      vein(:calcite, [
        (1900, 700), (2400, 440), (3000, 440), (2950, 800), (2600, 1080), (1800, 1020),
      ]),
      gallery([(200, 620), (850, 620), (1400, 780), (1750, 780), (2100, 880), (2500, 880)], 400),
      hollow(
        [(2050, 620), (2150, 260), (2420, 130), (2700, 170), (2700, 400), (2500, 540), (2500, 700)],
        curve: 120.0,
      ),
      gallery(
        [
          (2350, 530), (3000, 530), (3900, 880), (4400, 920), (5300, 1400), (5800, 1500),
          (6500, 1570), (7200, 1590),
        ],
        380,
      ),
      block(:quartz, [(5800, 1000), (5930, 1370), (6250, 1478), (6310, 1485), (6480, 1080)]),
    ],
    start: Vector(620.0, 570.0),
    exit: Vector(7000.0, 1510.0),
    glowworms: [Vector(1560.0, 720.0), Vector(255.0, 350.0), Vector(4750.0, 1030.0)],
    signs: [
      Sign(620, 570, "Hold → or ← to turn. Fluorite is harder than talc, so you carve it."),
      Sign(2300, 760, "Calcite is softer too. Keep turning, and your corners will climb it."),
      Sign(3400, 620, "Quartz is harder. It grinds you rounder, faster and smaller, for good."),
      Sign(6000, 1450, "Only a worn stone fits through. Keep turning until you do."),
    ],
  }
}
