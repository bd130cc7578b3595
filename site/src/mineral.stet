// The minerals, and the ranking that decides which one scratches which.

// Hardness is on the Mohs scale.
pub table Mineral | hardness: Int | title: Str {
  talc            | 1             | "Talc"
  calcite         | 3             | "Calcite"
  fluorite        | 4             | "Fluorite"
  quartz          | 7             | "Quartz"
  topaz           | 8             | "Topaz"
}

pub type Rank = softer | equal | harder

// How this mineral compares with another.
pub fn Mineral.against(self, other: Mineral) -> Rank {
  if @hardness < other.hardness { return :softer }
  if @hardness > other.hardness { :harder } else { :equal }
}

expect Mineral.all.map(mineral => mineral.against(:calcite))
  == [:softer, :equal, :harder, :harder, :harder]
