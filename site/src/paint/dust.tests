import ../rock { Arm }
import ../wear { Scrape }

fn dust_from(stone: Mineral, ground: Mineral) -> Dust {
  scrape = Scrape { spoke: 0, arm: Arm { grain: 0, side: :up }, loss: 1_000_000 }
  var dust = Dust()
  for _ in 0..50 {
    dust.raise(
      Touch { scrape, ground, point: Vector {}, normal: Vector(0.0, -1.0), impulse: Vector {} },
      stone,
    )
  }

  dust
}

test "chips come from the softer mineral, and equals make none" {
  expect dust_from(:quartz, :talc).chips.first()?.mineral == :talc
  expect dust_from(:quartz, :topaz).chips.first()?.mineral == :quartz
  expect dust_from(:quartz, :quartz).chips.is_empty()
}

test "dust settles within a second" {
  var dust = dust_from(:quartz, :talc)
  dust.advance(1.0)
  expect dust.chips.is_empty()
}
