// The plan of one course. Lengths are in millimeters, and a fresh stone is about 100 across.
import ./cuts { Cut }
import ./layer { Layer }
import ./mineral { Mineral }
import ./quarry
import ./rock { Rock }
import ./vector { Vector }

pub data Cavern {
  title: Text,
  stone: Mineral,
  cut: Cut,
  width: Int,
  height: Int,
  // This is no softer than the stone, which could otherwise dig its way out of the world.
  bedrock: Mineral,
  layers: List<Layer>,
  start: Vector,
  exit: Vector,
  glowworms: List<Vector>,
  signs: List<Sign>,
  // What it takes to earn the awards for time and for size.
  par_seconds: u16,
  par_percent: Int,
}

// Advice that's shown while the stone is near a place.
pub data Sign { at: Vector, text: Text }

pub fn Sign.new(x: Int, y: Int, text: Str) -> Sign { Sign { at: Vector(F64(x), F64(y)), text } }

pub fn Cavern.untouched_rock(self) -> Rock { quarry.build(@width, @height, @bedrock, @layers) }
