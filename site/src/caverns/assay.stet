// One chasm tries all three stones. Topaz goes over it, calcite across it and quartz under it.
import ../cavern { Cavern, Offer, Sign, signs_for }
import ../cuts
import ../layer { block, gallery, hollow, stratum, vein }
import ../vector { Vector }

pub fn plan() -> Cavern {
  Cavern {
    title: "The Assay",
    offers: [
      Offer { stone: :calcite, par_seconds: 31, par_percent: 58 },
      Offer { stone: :quartz, par_seconds: 39, par_percent: 63 },
      Offer { stone: :topaz, par_seconds: 38, par_percent: 100 },
    ],
    cut: cuts.cluster,
    width: 6800,
    height: 3200,
    bedrock: :topaz,
    layers: [
      stratum(:calcite, [(4800, 1400), (5600, 1320), (6400, 1600)], 80, 110),
      stratum(:fluorite, [(5900, 2150), (6450, 2400)], 90, 120),
      vein(:quartz, [
        (2050, 110), (6680, 110), (6700, 930), (5100, 1050), (3900, 1380), (3250, 1300),
        (3200, 600), (2050, 500),
      ]),
      vein(:quartz, [(2750, 1950), (3550, 1750), (4300, 1800), (4400, 2280), (2850, 2200)]),
      stratum(:calcite, [(1000, 930), (2100, 830)], 60, 130),
      stratum(:talc, [(2200, 2790), (3200, 2860), (4000, 2915)], 60, 110),
      // The hall and the chasm. All that a stone can touch before the jump is quartz, so that only
      // calcite can be rounded for it.
      hollow(
        [
          (6550, 750), (5800, 750), (5100, 870), (4600, 890), (3850, 1210), (3600, 1210),
          (3300, 1080), (3250, 1060), (3300, 1300), (3550, 1800), (3400, 2050), (2780, 1980),
          (2830, 1580), (2100, 1600), (2100, 1250), (2400, 1100), (2550, 800), (1900, 850),
          (1900, 450), (2500, 280), (4500, 250), (6200, 300), (6550, 480),
        ],
        curve: 110.0,
      ),
      // Topaz's road, from the end of the roof.
      gallery([(550, 985), (2100, 830), (2300, 815)], 380),
      hollow([(220, 700), (700, 560), (640, 2450), (200, 2450)], curve: 110.0),
      // Calcite's, from the end of the jump. A topaz can drop in here, so a gap follows.
      gallery([(1800, 1648), (2400, 1580)], 330),
      hollow([(2050, 1620), (1200, 1717), (1200, 1646), (1450, 1622), (1800, 1300), (2050, 1350)]),
      hollow([(980, 1560), (1300, 1580), (1380, 2500), (920, 2500)], curve: 110.0),
      // Quartz's, from the foot of the chasm. The plug stops a calcite, and the gap a topaz.
      gallery([(2760, 2010), (3400, 2110), (3700, 2125)], 320),
      hollow([
        (3450, 2112), (5100, 2195), (5100, 2122), (4800, 2113), (4500, 1900), (4250, 1900),
        (4150, 1995), (3850, 1980), (3690, 1790), (3450, 1850),
      ]),
      block(:fluorite, [(3960, 1970), (4060, 1970), (4060, 2170), (3960, 2170)]),
      hollow([(5000, 2050), (5300, 2080), (5380, 2800), (4930, 2800)], curve: 110.0),
      // The roads meet.
      gallery(
        [(200, 2560), (700, 2620), (2200, 2790), (3800, 2900), (5200, 3010), (6300, 3040)],
        320,
      ),
    ],
    start: Vector(6000.0, 697.0),
    exit: Vector(6100.0, 2950.0),
    glowworms: [Vector(6480.0, 680.0), Vector(3720.0, 1160.0), Vector(330.0, 2530.0)],
    signs: [Sign(750, 2560, "The daylight is far to the right.")]
      + signs_for(:calcite, [
        (5950, 700, "You're calcite. It takes a round stone to jump the chasm, so go right first."),
        (6450, 690, "Spin on this wall until your corners are blunt, and then race to the left."),
        (1600, 1620, "Only a worn stone fits through. Keep turning until you do."),
        (
          3100,
          2000,
          "You fell short, and calcite can't bore the plug. If you can't get out, start over.",
        ),
        (
          3800,
          2080,
          "This plug is harder than you. If you can't get out of the chasm, start over.",
        ),
      ])
      + signs_for(:quartz, [
        (
          5950,
          700,
          "You're quartz. Nothing here rounds you, so if you can't jump the chasm, go down it.",
        ),
        (6450, 690, "This wall is your match. If you can't get up it, go back to the left."),
        (3100, 2000, "There's a plug of fluorite to the right."),
        (
          3800,
          2080,
          "Fluorite is softer. Keep turning, and bore through. If you can't, start over.",
        ),
        (4700, 2130, "Topaz grinds even you. Keep turning until you fit."),
      ])
      + signs_for(:topaz, [
        (5950, 700, "You're topaz. Quartz is soft to you, so climb the right wall, to the roof."),
        (6350, 380, "Your corners can hang from this roof. Keep turning the same way."),
        (1950, 650, "You're across. Now turn left."),
        (3700, 1150, "You're too jagged to jump. Go back, and cross by the roof."),
        (2500, 1530, "The only way on is a gap, and you'll never fit. Start over."),
        (1650, 1620, "You'll never wear down to fit this gap. Start over."),
        (3100, 2000, "The only way on is a gap, and you'll never fit. Start over."),
        (3800, 2080, "You could bore this, but you'd never fit the gap beyond. Start over."),
        (4600, 2130, "You'll never wear down to fit this gap. Start over."),
      ]),
  }
}
