// Runs that are played with no page.
import ../body { steps_per_second }
import ../caverns { CavernName }
import ../handling { Turn }
import ../mineral { Mineral }
import ../run { Run }
import ../vector { Vector }

// The tests play at ten frames a second, with a page or without.
pub const frame = 100ms

// A cavern, and one of its stones.
pub data Course { name: CavernName, stone: Mineral }

pub fn Course.new(name: CavernName, stone: Mineral? = none) -> Course {
  Course { name, stone: stone else name.softest().stone }
}

pub fn Course.start(self) -> Run {
  cavern = @name.plan()
  offer = cavern.offers.first_where(other => other.stone == @stone) else panic("it isn't offered")
  Run(cavern, offer)
}

pub fn courses_in(name: CavernName) -> List<Course> {
  name.plan().offers.map(offer => Course { name, stone: offer.stone })
}

pub fn all_courses() -> List<Course> { CavernName.all.flat_map(courses_in) }

pub fn caverns_with_choice() -> List<CavernName> {
  CavernName.all.filter(name => name.has_choice())
}

// Holds a turn for a time.
pub fn roll(edit run: Run, turn: Turn, time: Duration) {
  for _ in 0..time.ms() * steps_per_second / 1000 { _ = run.step(turn) }
}

// A new run, once a turn has been held for a time.
pub fn Course.after(self, turn: Turn, time: Duration) -> Run {
  var run = @start()
  roll(edit run, turn, time)
  run
}

// Where the small map should show the stone, which is to the nearest millimeter.
pub fn shown_place(run: Run) -> Vector {
  Vector(run.position().x.round(), run.position().y.round())
}

pub fn Course.place_at(self, turn: Turn, time: Duration) -> Vector {
  shown_place(@after(turn, time))
}
