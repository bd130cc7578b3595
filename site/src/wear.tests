import ./cuts
import ./mineral { Mineral }

const scrape = Scrape { spoke: 0, arm: Arm { grain: 0, side: :up }, loss: 1_000_000 }

// What's left of the spoke and of the arm, in nanometers, after one scrape.
fn left_after(stone_mineral: Mineral, ground: Mineral) -> (Int, Int) {
  var stone = Crystal(stone_mineral, cuts.burr), hill = Rock(1, [ground], Map())
  apply(edit stone, edit hill, scrape)
  (stone.spokes[0], hill.reach(scrape.arm))
}

test "the softer mineral is the one that wears" {
  expect left_after(:fluorite, :calcite) == (50_000_000, 4_000_000)
  expect left_after(:quartz, :topaz) == (49_000_000, 5_000_000)
  expect left_after(:quartz, :quartz) == (50_000_000, 5_000_000)
}

test "a grain crumbles when its arm is used up, and then can't be scraped" {
  var stone = Crystal(:quartz, cuts.burr), hill = Rock(2, [:talc, :talc], Map())
  for _ in 0..6 { apply(edit stone, edit hill, scrape) }
  expect hill.grains == [none, :talc]
  expect stone.share_kept() == 1.0
}
