// The hill, as a grid of grains. Each grain has four arms that reach toward its neighbors, and the
// rock's surface joins the tips of the arms that point into the air. Wear shortens one arm of one
// grain, so carving a soft mineral can't move the surface of a hard one beside it.
import ./length { Loss, Nanometers, nanometers_per_mm }
import ./mineral { Mineral }
import ./vector { Vector }

// The distance between neighboring grains, in millimeters.
pub const spacing = 5
pub const full_arm: Nanometers = spacing * nanometers_per_mm

pub type Side = right | down | left | up
pub data Arm { grain: Int, side: Side }

pub type Rock {
  pub readonly columns: Int,
  pub readonly rows: Int,
  // The grains, row by row, with none for air.
  pub readonly grains: List<Mineral?>,
  // The arms of each grain that has a short one, by side. All other arms are full.
  pub readonly arms: Map<Int, [Nanometers; 4]>,
}

pub fn Rock.new(
  columns: Int,
  take grains: List<Mineral?>,
  take arms: Map<Int, [Nanometers; 4]>,
) -> Rock {
  Rock { columns, rows: grains.size / columns, grains, arms }
}

// The number of the grain at a place. The grid's border carries on outward for ever.
pub fn Rock.grain_at(self, column: Int, row: Int) -> Int {
  row.clamp(0, @rows - 1) * @columns + column.clamp(0, @columns - 1)
}

// The column and the row of a grain.
pub fn Rock.place_of(self, grain: Int) -> (Int, Int) { (grain % @columns, grain / @columns) }

// Where a grain is in the cavern, in millimeters.
pub fn Rock.center_of(self, grain: Int) -> Vector {
  (column, row) = @place_of(grain)
  Vector(F64(column * spacing), F64(row * spacing))
}

pub fn Rock.reach(self, arm: Arm) -> Nanometers {
  arms = @arms.get(arm.grain) else return full_arm
  arms[Int(arm.side)]
}

// Whether a grain has the same mineral and the same arms in both rocks.
pub spec fn has_same_grain(a: Rock, b: Rock, grain: Int) -> Bool {
  a.grains.get(grain) == b.grains.get(grain) and a.arms.get(grain) == b.arms.get(grain)
}

// It's the same hill as before. No arm has grown, and each grain is what it was, unless it has
// crumbled because an arm is used up.
pub spec fn is_carved_from(after: Rock, before: Rock) -> Bool {
  after.columns == before.columns
    and after.rows == before.rows
    and after.grains.size == before.grains.size
    and every arm: Arm { after.reach(arm) <= before.reach(arm) }
    and every grain in 0..before.grains.size {
      after.grains[grain] == before.grains[grain] or has_crumbled(after, grain)
    }
}

pub spec fn has_crumbled(hill: Rock, grain: Int) -> Bool {
  hill.grains.get(grain) is some(none)
    and hill.arms.get(grain) is some(arms)
    and any side in 0..4 { arms[side] == 0 }
}

// This is the only way to change a rock. A grain crumbles once any of its arms is used up.
pub fn Rock.carve(edit self, arm: Arm, loss: Loss) {
  require 0 <= arm.grain < @grains.size

  claim @reach(arm) == max(0, old @reach(arm) - loss)
  claim @grains[arm.grain] == if @reach(arm) == 0 { none } else { old @grains[arm.grain] }
  claim every grain: Int { grain == arm.grain or has_same_grain(self, old self, grain) }
  claim every other: Arm { other == arm or @reach(other) == old @reach(other) }
  claim is_carved_from(self, old self)

  reach = max(0, @reach(arm) - loss)
  @arms.get_or_insert(arm.grain, [full_arm; 4])[Int(arm.side)] = reach
  if reach == 0 { @grains[arm.grain] = none }
}
