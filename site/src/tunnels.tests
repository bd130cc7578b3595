// What looks solid is solid, and what's been carved away looks open.
import test_tabs { TestColor, css }
import ./caverns { CavernName }
import ./handling { Turn }
import ./replay { Replay }
import ./vector { Vector }

with test_tabs

// Holds a turn, and then pauses until the dust has settled. The last two seconds are watched, so
// their carving is patched into rock that's already painted.
fn carve(name: CavernName, turn: Turn, seconds: Int) -> Replay {
  var replay = Replay(name, (1280, 720))
  replay.tab.key_down(turn.name)
  replay.play(turn, 10 * seconds, watched: 20)
  replay.tab.press("escape")
  replay.play(none, 7, watched: 7)
  replay
}

// The backdrop's crystals are this much lighter than the dark between them.
fn is_as_dark(one: TestColor, other: TestColor) -> Bool {
  (one.r - other.r).abs() <= 11 and (one.g - other.g).abs() <= 14 and (one.b - other.b).abs() <= 25
}

test "the hole in the last cavern's plug has no edge across its mouth" {
  set_time_limit(300s)
  var replay = carve(:harder_than_the_hill, :right, 36)
  expect 5310.0 < replay.run.position().x < 5430.0

  // The calcite's face was at x = 5310.
  for y in 1925..=1990 by 5 {
    (cave, hole) = (Vector(5308.0, F64(y)), Vector(5312.0, F64(y)))
    expect is_as_dark(replay.color_at(hole), replay.color_at(cave))
  }

  replay.tab.press("escape")
  replay.tab.key_up("right")
  replay.tab.key_down("right")
  replay.play(:right, 50)
  expect replay.tab.texts(css(".figure")) == ["0:40.3", "100%", "2"]
}
