// Whatever can wear is measured in whole nanometers, so that rounding can neither hide a loss nor
// give one back.

pub const nanometers_per_mm = 1_000_000

pub type Nanometers = Int where 0 <= it <= 1000 * nanometers_per_mm

// What one contact takes away, which is never nothing.
pub type Loss = Int where 1 <= it <= nanometers_per_mm

pub fn to_mm(length: Nanometers) -> F64 { F64(length) / F64(nanometers_per_mm) }

pub fn from_mm(mm: F64) -> Nanometers {
  (mm * F64(nanometers_per_mm)).round().to_int_clamped(0, 1000 * nanometers_per_mm)
}

pub fn loss_of(mm: F64) -> Loss { from_mm(mm).clamp(1, nanometers_per_mm) }

expect to_mm(from_mm(2.5)) == 2.5
expect loss_of(0.0) == 1 and loss_of(F64.nan()) == 1
