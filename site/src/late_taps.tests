// A tap that was meant for the run doesn't throw its finish away.
import test_tabs { BrowserTab, css, wait }
import ./caverns { Course }
import ./take_back { clock, open_course }

with test_tabs

// First Scratch's finish has just opened, on a phone that's held sideways. The finger that held
// "Turn right" has lifted. This also gives a spot on the finish where that button was.
fn open_finish() -> (BrowserTab, (F64, F64)) {
  tab = open_course(Course(:first_scratch), has_touch_screen: true)
  tab.finger_down("Turn right", 30.0, 30.0)
  wait(19s)
  tab.resize(844, 390)
  turn = tab.bounding_box("Turn right")
  while not shows_finish(tab) { wait(10ms) }
  tab.finger_up()
  next = tab.bounding_box("Next cavern")
  (tab, (turn.x + 15.0 - next.x, turn.y + 15.0 - next.y))
}

fn shows_finish(tab: BrowserTab) -> Bool { tab.count(css("dialog.finish")) == 1 }

test "a tap where Turn right was is ignored if it begins in the finish's first second" {
  set_time_limit(180s)
  (tab, (x, y)) = open_finish()
  touches: List<(Duration, Duration)> = if each(true, false) {
    [(150ms, 150ms), (800ms, 800ms)]
  } else {
    [(800ms, 1200ms)]
  }

  var now = 0ms
  for (lands, lifts) in touches + [(1500ms, 1500ms)] {
    wait(lands - now)
    tab.finger_down("Next cavern", x, y)
    wait(lifts - lands)
    tab.finger_up()
    now = lifts
    expect shows_finish(tab) == (lands < 1s)
  }

  expect tab.texts(css("h1")) == ["Like for Like"]
}

test "keys work on the finish at once, and so does a finish that's come back to" {
  set_time_limit(180s)
  (tab, _) = open_finish()
  wait(150ms)
  way = each("r", "enter", "escape")
  tab.press(way)
  if way == "escape" {
    tab.tap("Back to your stone")
    tab.tap("Next cavern")
  }

  expect tab.texts(css("h1")) == [if way == "r" { "First Scratch" } else { "Like for Like" }]
  expect clock(tab) == "0:00.0"
}
