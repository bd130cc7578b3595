// The minerals, and the ranking that decides which one scratches which.

// Hardness is on the Mohs scale.
pub table Mineral | hardness: Int | title: Str {
  talc            | 1             | "Talc"
  calcite         | 3             | "Calcite"
  fluorite        | 4             | "Fluorite"
  quartz          | 7             | "Quartz"
  topaz           | 8             | "Topaz"
}

// Rock is asked for by the softest mineral that's to count. Nothing is softer than this one.
pub const any_rock = Mineral.talc

claim every mineral: Mineral { mineral.hardness >= any_rock.hardness }

pub type Rank = softer | equal | harder

// How this mineral compares with another.
pub fn Mineral.against(self, other: Mineral) -> Rank {
  if @hardness < other.hardness { return :softer }
  if @hardness > other.hardness { :harder } else { :equal }
}

expect Mineral.all.map(mineral => mineral.against(:calcite))
  == [:softer, :equal, :harder, :harder, :harder]
