// Corners are only a drag here. A stone that keeps them falls short, and takes the slow way out.
import ../cavern { Cavern, Offer, Sign }
import ../cuts
import ../layer { block, gallery, hollow, stratum, vein }
import ../vector { Vector }

pub fn plan() -> Cavern {
  Cavern {
    title: "The Long Jump",
    offers: [Offer { stone: :fluorite, par_seconds: 20, par_percent: 70 }],
    cut: cuts.cluster,
    width: 7200,
    height: 2400,
    bedrock: :quartz,
    layers: [
      vein(:topaz, [(60, 150), (420, 130), (520, 820), (60, 860)]),
      stratum(:calcite, [(500, 1250), (1900, 1420), (3000, 1850)], 110, 130),
      stratum(:talc, [(400, 1850), (1500, 1900), (2500, 2200)], 80, 90),
      stratum(:talc, [(2000, 200), (3500, 330), (5200, 420)], 90, 120),
      stratum(:calcite, [(5200, 820), (6100, 980), (6800, 1400)], 110, 130),
      stratum(:topaz, [(3800, 1950), (4800, 2030), (5700, 2080)], 90, 170),
      gallery(
        [
          (200, 600), (1000, 600), (1700, 720), (2200, 740), (2950, 1060), (3200, 1060),
          (3500, 930),
        ],
        400,
      ),
      hollow([
        (3250, 560), (3900, 480), (4500, 700), (4400, 1000), (4000, 1130), (3820, 1125),
        (3900, 1300), (4150, 1800), (3480, 1750), (3400, 975),
      ]),
      gallery([(3820, 1125), (4300, 1150), (5000, 1420), (5400, 1460), (5750, 1400)], 420),
      hollow([(5550, 1020), (6300, 1200), (6700, 1850), (5800, 1900), (5650, 1420)]),
      gallery([(3480, 1780), (3850, 1960), (4800, 2030), (5800, 2090), (7000, 2120)], 300),
      block(:talc, [(4700, 1830), (4760, 1850), (4760, 2050), (4700, 2045)]),
      block(:topaz, [(4600, 1660), (4700, 1880), (5100, 1987), (5160, 1992), (5300, 1700)]),
    ],
    start: Vector(560.0, 548.0),
    exit: Vector(6800.0, 2040.0),
    glowworms: [Vector(260.0, 540.0), Vector(3720.0, 925.0), Vector(5480.0, 2030.0)],
    signs: [
      Sign(
        500,
        550,
        "It takes a round stone to jump. Spin on the left wall until your corners are gone.",
      ),
      Sign(3900, 1900, "You fell short. There's a way out down here, but it will cost you."),
    ],
  }
}
