// A hopper of ever finer meshes. Calcite wears down to pass them, quartz climbs over them, and
// fluorite, which can do neither, has to bore its way round.
import ../cavern { Cavern, Offer, Sign, signs_for }
import ../cuts
import ../layer { Layer, block, gallery, hollow, stratum, vein }
import ../mineral { Mineral }
import ../vector { Vector }

const hopper_middle = 2825
const hole_spacing = 290

// Wherever a stone can lodge in the meshes of fluorite, it's in sight of one of these places.
const mesh_places = [(2400, 1550), (2825, 1550), (3250, 1550), (2600, 2100), (3050, 2100)]

pub fn plan() -> Cavern {
  Cavern {
    title: "The Sieve",
    offers: [
      Offer { stone: :calcite, par_seconds: 31, par_percent: 44 },
      Offer { stone: :fluorite, par_seconds: 28, par_percent: 60 },
      Offer { stone: :quartz, par_seconds: 37, par_percent: 100 },
    ],
    cut: cuts.dogtooth,
    width: 4600,
    height: 3600,
    bedrock: :quartz,
    layers: [
      stratum(:topaz, [(400, 300), (900, 480)], 90, 110),
      stratum(:calcite, [(1550, 2870), (2100, 2720)], 50, 70),
      stratum(:topaz, [(300, 2650), (550, 2300)], 80, 150),
      stratum(:calcite, [(2200, 540), (3300, 480), (4200, 480)], 60, 110),
      vein(:fluorite, [
        (850, 1130), (1300, 1050), (1950, 1050), (2300, 900), (3400, 900), (3800, 900),
        (3720, 1650), (3340, 2470), (2310, 2470), (1900, 1600), (1750, 1350), (830, 1300),
      ]),
      stratum(:talc, [(1500, 3500), (2600, 3470), (3500, 3450)], 45, 45),
      // The top gallery, with a glowworm walled up at its end.
      gallery([(1450, 590), (1900, 560), (3300, 480), (3650, 480)], 330),
      hollow([
        (3450, 480), (4400, 480), (4400, 200), (4080, 190), (4000, 330), (3740, 330), (3630, 150),
        (3450, 250),
      ]),
      block(:talc, [(3840, 310), (3890, 310), (3890, 500), (3840, 500)]),
      hollow(
        [
          (1250, 500), (1480, 240), (1800, 400), (1800, 820), (2300, 790), (2300, 1150),
          (650, 1170), (650, 1010), (1150, 1000),
        ],
        curve: 70.0,
      ),
      // The hopper, and quartz's road over its rim and down.
      hollow(
        [
          (2050, 810), (3000, 740), (4100, 700), (4400, 950), (4400, 2150), (3900, 2200),
          (4000, 1050), (3550, 1000), (3550, 1410), (3060, 2660), (3250, 3050), (2400, 3050),
          (2590, 2660), (2100, 1410), (2100, 1150),
        ],
        curve: 90.0,
      ),
      gallery([(3650, 2600), (4100, 2330), (4400, 2230)], 340),
      hollow([(3480, 2500), (3750, 2300), (3800, 2600), (3850, 3050), (3400, 3050)], curve: 110.0),
      // Fluorite's road. A quartz can bore the plug too, so a gap follows.
      block(:calcite, [(900, 990), (970, 990), (970, 1190), (900, 1190)]),
      hollow([(250, 950), (780, 1010), (750, 1250), (700, 1800), (200, 1800)], curve: 110.0),
      gallery([(200, 1830), (600, 1890), (1000, 1938)], 320),
      hollow([(750, 1908), (1600, 2010), (1600, 1942), (1350, 1917), (1000, 1600), (750, 1650)]),
      hollow([(1500, 1850), (1800, 1880), (1850, 2500), (1450, 2500)], curve: 110.0),
      gallery([(1050, 2680), (1400, 2620), (1850, 2540)], 320),
      hollow([(820, 2480), (1130, 2340), (1280, 3100), (760, 3100)], curve: 110.0),
      // The roads meet.
      gallery([(180, 3420), (1000, 3400), (2800, 3340), (3800, 3300), (4400, 3220)], 380),
    ]
      + mesh(:fluorite, 1600, 5, 72)
      + mesh(:fluorite, 1970, 4, 66)
      + mesh(:fluorite, 2340, 3, 60)
      + mesh(:quartz, 2710, 2, 54),
    start: Vector(3300.0, 428.0),
    exit: Vector(380.0, 3330.0),
    glowworms: [Vector(4250.0, 430.0), Vector(1100.0, 1120.0), Vector(4250.0, 3200.0)],
    signs: [
      Sign(3850, 430, "There's a glowworm behind this talc. Keep turning, and bore through."),
      Sign(3300, 3270, "The daylight is to the left."),
    ]
      + signs_for(:calcite, [
        (
          3300,
          430,
          "You're calcite. Even fluorite grinds you, so you can wear down to pass the sieve.",
        ),
        (1600, 1100, "The sieve is to the right."),
        (1000, 1100, "This plug is your match, so you can't bore it. Go back, and find the sieve."),
      ])
      + signs_for(:fluorite, [
        (
          3300,
          430,
          "You're fluorite. The sieve can't wear you, so if you're too big, look for a plug.",
        ),
        (
          1600,
          1100,
          "Keep out of the sieve if you're too big. There's a plug of calcite to the left.",
        ),
        (
          1000,
          1100,
          "Calcite is softer. Keep turning, and bore through. If you can't, start over.",
        ),
        (1200, 1920, "Only a worn stone fits through. Keep turning until you do."),
      ])
      + signs_for(:quartz, [
        (3300, 430, "You're quartz. You'll never pass the sieve, but you can climb over it."),
        (1600, 1100, "The sieve is to the right, and your way is up its far wall."),
        (
          1000,
          1100,
          "You could bore this, but there's a gap beyond. Go back, and cross the sieve.",
        ),
        (2825, 2600, "This mesh is your match, so you'll never get through it. Start over."),
        (450, 1800, "The only way on is a gap, and you'll never fit. Start over."),
        (1150, 1900, "You'll never wear down to fit this gap. Start over."),
      ])
      + mesh_signs(:calcite, "Keep turning in each hole until you're small enough to drop through.")
      + mesh_signs(
        :fluorite,
        "Fluorite can't wear you down. If you don't fit these holes, start over.",
      )
      + mesh_signs(:quartz, "Keep turning right, and climb. If you can't get out, start over."),
  }
}

// A row of pebbles across the hopper. They're too steep for a round stone to roll out of a hole.
fn mesh(mineral: Mineral, y: Int, holes: Int, hole_width: Int) -> List<Layer> {
  half = (hole_spacing - hole_width) / 2
  List.filled_by(holes + 1, i => {
    x = hopper_middle - hole_spacing * holes / 2 + hole_spacing * i
    block(mineral, [
      (x - half, y - 40),
      (x, y - 190),
      (x + half, y - 40),
      (x + half, y + 40),
      (x, y + 90),
      (x - half, y + 40),
    ])
  })
}

fn mesh_signs(stone: Mineral, text: Str) -> List<Sign> {
  signs_for(stone, mesh_places.map(((x, y)) => (x, y, text)))
}
