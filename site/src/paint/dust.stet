// The chips that fly from a contact. They have the color of whichever mineral lost them.
import browser
import random { Rng }
import ../mineral { Mineral }
import ../vector { Vector }
import ../world { Touch }
import ./pen { Pen, fill_polygon, shade }

const most_chips = 220
const gravity = 900.0

// `life` is the number of seconds that a chip has left. It shrinks as they run out.
type Chip { mineral: Mineral, at: Vector, velocity: Vector, size: F64, life: F64 }

pub type Dust { chips: List<Chip> = [], rng: Rng }

pub fn Dust.new() -> Dust { Dust { rng: random.new(1) } }

// The more that was lost, the likelier a chip is.
pub fn Dust.raise(edit self, touch: Touch, stone: Mineral) {
  rank = stone.against(touch.ground)
  if rank == :equal or @chips.size >= most_chips { return }
  (mineral, chips_per_mm) = if rank == :softer { (stone, 4.0) } else { (touch.ground, 0.25) }
  if @rng.float() > touch.mm_lost() * chips_per_mm { return }

  scatter = touch.normal.turned().times((@rng.float() - 0.5) * 420.0)
  velocity = touch.normal.times(70.0 + 200.0 * @rng.float()).plus(scatter)
  @chips.push(Chip {
    mineral,
    at: touch.point,
    velocity,
    size: 5.0 + 9.0 * @rng.float(),
    life: 0.55,
  })
}

pub fn Dust.advance(edit self, seconds: F64) {
  for edit chip in @chips {
    chip.velocity.y += gravity * seconds
    chip.at = chip.at.plus(chip.velocity.times(seconds))
    chip.life -= seconds
  }

  @chips.retain(chip => chip.life > 0.0)
}

pub fn Dust.paint(self, pen: Pen) {
  for chip in @chips {
    tip = Vector.from_angle(chip.size * (1.0 + chip.life)).times(chip.size * chip.life)
    corners = [chip.at.plus(tip), chip.at.plus(tip.turned()), chip.at.minus(tip)]
    fill_polygon(pen, corners, shade(chip.mineral, 78.0))
  }
}
