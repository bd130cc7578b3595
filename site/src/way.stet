// Each pose that a stone has had, in order.
import ./body { Body }
import ./vector { Vector }
import ./world { Pose }

// A page copies a list in each frame that changes it, so a long way is kept in short stretches.
// They hold plain numbers, which take a third of the memory that poses would.
const stretch_size = 360
const numbers_per_pose = 8

pub type Way { pub readonly size: Int = 0, stretches: List<List<F64>> = [] }
  claim 0 <= @size <= @stretches.size * stretch_size
  claim every stretch in @stretches { stretch.size == stretch_size * numbers_per_pose }

pub fn Way.new(start: Pose) -> Way {
  claim result.size == 1 and identical(result.at(0), start)

  var way = Way {}
  way.add(start)
  way
}

pub fn Way.at(self, index: Int) -> Pose {
  require 0 <= index < @size

  numbers = @stretches[index / stretch_size][index % stretch_size * numbers_per_pose..]
  Pose {
    body: Body {
      position: Vector(numbers[0], numbers[1]),
      velocity: Vector(numbers[2], numbers[3]),
      angle: numbers[4],
      spin: numbers[5],
    },
    hold: Vector(numbers[6], numbers[7]),
  }
}

pub fn Way.last(self) -> Pose { @at(@size - 1) }

pub fn Way.add(edit self, pose: Pose) {
  claim @size == old @size + 1 and identical(@last(), pose) and is_start_of(old self, self)

  if @size == @stretches.size * stretch_size {
    @stretches.push(List.filled(stretch_size * numbers_per_pose, 0.0))
  }

  Body { position, velocity, angle, spin } = pose.body
  numbers = [position.x, position.y, velocity.x, velocity.y, angle, spin, pose.hold.x, pose.hold.y]
  first = @size % stretch_size * numbers_per_pose
  for i, number in numbers { @stretches[@size / stretch_size][first + i] = number }
  @size += 1
}

pub fn Way.truncate(edit self, size: Int) {
  require 0 <= size <= @size

  claim @size == size and is_start_of(self, old self)

  @size = size
}

pub spec fn is_start_of(part: Way, whole: Way) -> Bool {
  part.size <= whole.size and every i in 0..part.size { identical(part.at(i), whole.at(i)) }
}
