// A soft stone in a hill of its own kind, with a plug to bore and a wall to save its corners for.
import ../cavern { Cavern, Offer, Sign }
import ../cuts
import ../layer { block, gallery, hollow, stratum, vein }
import ../vector { Vector }

pub fn plan() -> Cavern {
  Cavern {
    title: "Like for Like",
    offers: [Offer { stone: :calcite, par_seconds: 45, par_percent: 74 }],
    cut: cuts.dogtooth,
    width: 4600,
    height: 3000,
    bedrock: :calcite,
    layers: [
      stratum(:quartz, [(300, 930), (1500, 1000), (2700, 1080)], 60, 60),
      stratum(:topaz, [(1300, 130), (2800, 260), (4200, 330)], 70, 90),
      stratum(:talc, [(2500, 1960), (3500, 2000), (4200, 1850)], 90, 110),
      stratum(:quartz, [(1800, 1740), (2600, 1580), (3150, 1550)], 70, 170),
      stratum(:topaz, [(700, 2350), (1800, 2450), (2900, 2620), (3700, 2690)], 80, 200),
      vein(:talc, [(3560, 500), (4000, 480), (4080, 1400), (3450, 1700), (3350, 1480)]),
      vein(:talc, [(800, 1240), (1250, 1240), (1500, 1700), (1450, 1900), (820, 1900)]),
      gallery([(200, 600), (800, 600), (1400, 720), (2400, 760), (2900, 860), (3300, 880)], 380),
      hollow([(3100, 540), (3780, 480), (3780, 1420), (3150, 1420), (3250, 880)], curve: 110.0),
      gallery([(1100, 1750), (1700, 1750), (2600, 1580), (3400, 1540), (3780, 1470)], 370),
      hollow([(1100, 1600), (1100, 1300), (900, 1150), (1000, 980), (1400, 1060), (1560, 1500)]),
      gallery([(300, 1340), (1250, 1300)], 320),
      hollow([(200, 1060), (560, 1100), (560, 2150), (200, 2150)], curve: 110.0),
      gallery(
        [(200, 2200), (600, 2330), (1800, 2450), (2900, 2620), (3600, 2680), (4400, 2700)],
        340,
      ),
      block(:talc, [(1860, 540), (1960, 550), (1960, 770), (1860, 760)]),
      block(:calcite, [(1450, 270), (1620, 590), (2200, 612), (2330, 300)]),
      block(:topaz, [(3000, 2200), (3100, 2490), (3420, 2595), (3480, 2601), (3620, 2250)]),
    ],
    start: Vector(600.0, 552.0),
    exit: Vector(4200.0, 2620.0),
    glowworms: [Vector(2130.0, 690.0), Vector(3730.0, 720.0), Vector(1150.0, 1400.0)],
    signs: [
      Sign(600, 550, "Calcite on calcite: equal numbers leave each other unmarked."),
      Sign(1650, 680, "The way is plugged with talc. Keep turning, and bore through."),
      Sign(3450, 1400, "There's a wall to climb beyond the quartz. Don't spend all your corners."),
      Sign(1250, 1700, "If your corners are too blunt for this wall, start over."),
    ],
  }
}
