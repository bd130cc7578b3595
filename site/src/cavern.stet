// The plan of one course. Lengths are in millimeters, and a fresh stone is about 100 across.
import ./cuts { Cut }
import ./layer { Layer }
import ./mineral { Mineral }
import ./quarry
import ./rock { Rock }
import ./vector { Vector }

pub data Cavern {
  title: Text,
  // These are softest first. The rest of the plan is the same whichever is rolled.
  offers: List<Offer>,
  cut: Cut,
  width: Int,
  height: Int,
  // This is no softer than any of the stones, which could otherwise dig its way out of the world.
  bedrock: Mineral,
  layers: List<Layer>,
  start: Vector,
  exit: Vector,
  glowworms: List<Vector>,
  signs: List<Sign>,
}

// A stone that can be rolled in a cavern, and what it takes to earn its awards for time and size.
pub data Offer { stone: Mineral, par_seconds: u16, par_percent: Int }

// Advice that's shown while the stone is near a place, if it's one of those that it's true of.
// Taking back can bring a worn stone anywhere, so a road that wear could open is only called
// closed with an "if".
pub data Sign { at: Vector, text: Text, stones: List<Mineral> }

pub fn Sign.new(x: Int, y: Int, text: Str) -> Sign {
  Sign { at: Vector(F64(x), F64(y)), text, stones: Mineral.all }
}

// Signs that are true of just one stone.
pub fn signs_for(stone: Mineral, signs: [(Int, Int, Str)]) -> List<Sign> {
  signs.map(((x, y, text)) => Sign { ..Sign(x, y, text), stones: [stone] })
}

pub fn Cavern.untouched_rock(self) -> Rock { quarry.build(@width, @height, @bedrock, @layers) }
