// The player's stone. Its outline joins the tips of evenly spaced spokes, and wear can only shorten
// a spoke. So each outline that it has lies inside all of the earlier ones.
import math { tau }
import ./length { Loss, Nanometers, from_mm, to_mm }
import ./mineral { Mineral }
import ./vector { Vector }

pub const spoke_count = 72
pub type Spoke = Int where 0 <= it < spoke_count

const directions: List<Vector> =
  List.filled_by(spoke_count, i => Vector.from_angle(tau * F64(i) / F64(spoke_count)))

// A tip is compared with the spokes that are this many places to each side of it.
const shoulder = 4

// A tip starts to be sharp when it stands this many millimeters above its shoulders, and is fully
// sharp at the second height.
const blunt_height = 1.5
const sharp_height = 10.0

pub type Crystal {
  pub readonly mineral: Mineral,
  pub readonly spokes: List<Nanometers>,
  pub readonly first_spokes: List<Nanometers>,
}
  claim @spokes.size == spoke_count and @first_spokes.size == spoke_count
  // The stone never reaches outside its first outline.
  claim every i in 0..spoke_count { @spokes[i] <= @first_spokes[i] }

// Cuts a crystal with straight faces between the given points. Each is a spoke and its length in
// millimeters. They go clockwise from spoke 0, less than half a turn apart.
pub fn Crystal.new(mineral: Mineral, cut: [(Int, F64)]) -> Crystal {
  spokes: List<Nanometers> = List.filled_by(spoke_count, i => from_mm(cut_length(cut, i)))
  Crystal { mineral, spokes, first_spokes: spokes }
}

fn cut_length(cut: [(Int, F64)], spoke: Int) -> F64 {
  face = cut.find_last_where(point => point.0 <= spoke) else panic("a cut starts at spoke 0")
  (before, after) = (cut[face], cut[(face + 1) % cut.size])
  from = directions[before.0].times(before.1)
  along = directions[after.0].times(after.1).minus(from)
  from.cross(along) / directions[spoke].cross(along)
}

// This is the only way to change a crystal.
pub fn Crystal.grind(edit self, spoke: Spoke, loss: Loss) {
  claim @spokes[spoke] == max(0, old @spokes[spoke] - loss)
  claim every i in 0..spoke_count { i == spoke or @spokes[i] == old @spokes[i] }
  claim @mineral == old @mineral and @first_spokes == old @first_spokes

  @spokes[spoke] = max(0, @spokes[spoke] - loss)
}

// The worn outline, clockwise, of a stone that's at `hub` and has turned through `angle`.
pub fn Crystal.outline(self, hub: Vector, angle: F64) -> List<Vector> { tips(@spokes, hub, angle) }

pub fn Crystal.first_outline(self, hub: Vector, angle: F64) -> List<Vector> {
  tips(@first_spokes, hub, angle)
}

fn tips(spokes: [Nanometers], hub: Vector, angle: F64) -> List<Vector> {
  (cos, sin) = (angle.cos(), angle.sin())
  List.filled_by(spoke_count, i => {
    (direction, reach) = (directions[i], to_mm(spokes[i]))
    Vector(
      hub.x + (direction.x * cos - direction.y * sin) * reach,
      hub.y + (direction.x * sin + direction.y * cos) * reach,
    )
  })
}

pub fn Crystal.longest_spoke(self) -> F64 { to_mm(@spokes.max() else 0) }
pub fn Crystal.shortest_spoke(self) -> F64 { to_mm(@spokes.min() else 0) }

// The share of its first area that the stone still has.
pub fn Crystal.share_kept(self) -> F64 { relative_area(@spokes) / relative_area(@first_spokes) }

// The triangle between two spokes has an area in proportion to the product of their lengths.
fn relative_area(spokes: [Nanometers]) -> F64 {
  var area = 0.0
  for i, spoke in spokes { area += to_mm(spoke) * to_mm(spokes[(i + 1) % spoke_count]) }
  area
}

// How pointed the outline is at a spoke, from 0 for a curve or a hollow to 1 for a fresh corner.
pub fn Crystal.sharpness(self, spoke: Spoke) -> F64 {
  left = to_mm(@spokes[(spoke + spoke_count - shoulder) % spoke_count])
  right = to_mm(@spokes[(spoke + shoulder) % spoke_count])
  height = to_mm(@spokes[spoke]) - (left + right) / 2.0
  ((height - blunt_height) / (sharp_height - blunt_height)).clamp(0.0, 1.0)
}

// How far a spoke stands out, from 0 for one well below the mean length to 1 for one well above it.
pub fn Crystal.exposure(self, spoke: Spoke) -> F64 {
  mean = @spokes.sum(length => to_mm(length)) / F64(spoke_count)
  (0.4 + to_mm(@spokes[spoke]) - mean).clamp(0.0, 1.0)
}

// How sharp the stone is all the way round, from 0 to 1. It's the mean of each quarter's best
// corner.
pub fn Crystal.bite(self) -> F64 {
  var best = [0.0; 4]
  for spoke in 0..spoke_count {
    quarter = spoke * 4 / spoke_count
    best[quarter] = max(best[quarter], @sharpness(spoke))
  }

  best.sum() / 4.0
}
