// Three roads part below a ridge, and meet again at the foot of the hill.
import ../cavern { Cavern, Offer, Sign, signs_for }
import ../cuts
import ../layer { block, gallery, hollow, stratum, vein }
import ../vector { Vector }

pub fn plan() -> Cavern {
  Cavern {
    title: "The Parting",
    offers: [
      Offer { stone: :fluorite, par_seconds: 27, par_percent: 54 },
      Offer { stone: :quartz, par_seconds: 34, par_percent: 61 },
      Offer { stone: :topaz, par_seconds: 32, par_percent: 100 },
    ],
    cut: cuts.burr,
    width: 6400,
    height: 3600,
    bedrock: :topaz,
    layers: [
      stratum(:calcite, [(380, 520), (900, 820)], 110, 130),
      stratum(:fluorite, [(400, 3050), (900, 3330)], 80, 100),
      stratum(:calcite, [(4500, 2900), (5300, 2750), (5950, 2350)], 60, 90),
      stratum(:talc, [(3700, 1650), (4200, 1800)], 80, 120),
      vein(:quartz, [
        (1300, 700), (3900, 500), (4250, 700), (4800, 1400), (3200, 1380), (2400, 1450),
        (2400, 1800), (3050, 1880), (3050, 2080), (690, 2150), (690, 1550), (1150, 1250),
      ]),
      stratum(:calcite, [(1800, 600), (2500, 615)], 60, 110),
      vein(:talc, [(1400, 90), (4000, 90), (4050, 380), (1780, 380), (1780, 690), (1400, 690)]),
      vein(:fluorite, [
        (4480, 1200), (4660, 660), (5300, 690), (5150, 1100), (4900, 1420), (4450, 1400),
      ]),
      stratum(:calcite, [(4600, 3380), (5000, 3400), (5700, 3410)], 50, 110),
      hollow(
        [
          (1580, 600), (2800, 620), (2850, 1000), (3500, 1000), (3950, 560), (3900, 230),
          (3000, 260), (2200, 230), (1580, 220),
        ],
        curve: 110.0,
      ),
      gallery(
        [(1600, 1310), (1800, 1290), (3050, 1080), (3350, 1080), (4400, 1240), (4750, 1240)],
        340,
      ),
      // Fluorite's road. Its gap begins in quartz, to stop a quartz, and ends in topaz, to stop
      // that.
      hollow([(1400, 1000), (1850, 950), (1830, 1700), (1200, 1750)], curve: 110.0),
      gallery([(1150, 1906), (1600, 1850), (2000, 1850), (2450, 1880)], 320),
      hollow([(1400, 1875), (400, 2000), (400, 1935), (780, 1890), (1150, 1560), (1400, 1500)]),
      hollow([(180, 1800), (500, 1850), (560, 2450), (180, 2450)], curve: 110.0),
      // Topaz's road, through the plug.
      hollow([(2200, 1863), (3200, 1930), (3200, 1765), (2680, 1728), (2430, 1540), (2200, 1600)]),
      block(:quartz, [(2800, 1720), (2900, 1720), (2900, 1960), (2800, 1960)]),
      hollow([(3080, 1700), (3400, 1780), (3480, 2600), (3020, 2600)], curve: 110.0),
      // Quartz's road, up the wall. A topaz can climb that too, so a gap follows.
      hollow(
        [
          (4250, 1000), (4420, 380), (5000, 330), (5900, 480), (6180, 900), (6150, 1750),
          (5650, 1750), (5700, 830), (4750, 720), (4750, 1100),
        ],
        curve: 110.0,
      ),
      gallery([(5400, 1932), (6150, 1840)], 320),
      hollow([(5650, 1901), (4750, 2011), (4750, 1940), (5040, 1910), (5400, 1590), (5650, 1620)]),
      hollow([(4520, 1850), (4850, 1880), (4850, 2450), (4400, 2450)], curve: 110.0),
      // The roads meet.
      gallery(
        [(180, 2480), (600, 2540), (3000, 2760), (3450, 2760), (4500, 2580), (4850, 2500)],
        300,
      ),
      hollow([(2850, 2650), (3600, 2650), (3500, 3100), (2950, 3100)]),
      gallery([(1500, 3200), (2200, 3300), (3300, 3320), (5000, 3400), (6200, 3420)], 320),
    ],
    start: Vector(2000.0, 556.0),
    exit: Vector(6000.0, 3340.0),
    glowworms: [Vector(1630.0, 340.0), Vector(3600.0, 295.0), Vector(1680.0, 3180.0)],
    signs: [
      Sign(1600, 330, "Sharp corners can climb talc, and hang from it. Keep turning the same way."),
      Sign(3200, 3270, "The daylight is to the right."),
    ]
      + signs_for(:fluorite, [
        (2000, 550, "You're fluorite. The quartz below can grind you small enough for a gap."),
        (3100, 1040, "The roads part here. Yours is to the left."),
        (850, 1900, "Only a worn stone fits through. Keep turning until you do."),
        (2720, 1840, "This plug is harder than you. Go back, and find the gap."),
        (4600, 1180, "This wall is your match. If you can't get up it, go back over the ridge."),
      ])
      + signs_for(:quartz, [
        (2000, 550, "You're quartz. Keep your corners for a wall of fluorite."),
        (3100, 1040, "The roads part here. Yours is to the right."),
        (4600, 1180, "Keep turning, and your corners will climb it. If they're blunt, start over."),
        (5150, 1900, "Topaz grinds even you. Keep turning until you fit."),
        (850, 1900, "Quartz can't wear you down. If you don't fit this gap, start over."),
        (
          1600,
          1800,
          "The plug to the right is your match. If you don't fit the left gap, start over.",
        ),
        (2720, 1840, "This plug is your match. If you don't fit the gap to the left, start over."),
      ])
      + signs_for(:topaz, [
        (2000, 550, "You're topaz. You'll never wear down to fit a gap, so look for a plug."),
        (3100, 1040, "The roads part here. Yours is to the left, and then back underneath."),
        (1650, 1800, "There's a plug of quartz to the right."),
        (2720, 1840, "Even quartz is soft to you. Keep turning, and bore through."),
        (950, 1880, "This gap ends in topaz, and you'll never fit. Go back, or start over."),
        (4600, 1180, "You could climb this, but there's a gap beyond. Go back over the ridge."),
        (5900, 1800, "The only way on is a gap, and you'll never fit. Start over."),
        (5200, 1900, "You'll never wear down to fit this gap. Start over."),
      ]),
  }
}
