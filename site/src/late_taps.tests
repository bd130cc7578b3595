// A tap that was meant for the run doesn't throw its finish away.
import test_tabs { BrowserTab, css, wait }
import ./helpers/courses { Course }
import ./helpers/page { clock, open_course, shows_finish }

with test_tabs

// First Scratch's finish has just opened, on a phone that's held sideways. The finger that held
// "Turn right" has lifted. This also gives a spot on the finish where that button was.
fn open_finish() -> (BrowserTab, (F64, F64)) {
  tab = open_course(Course(:first_scratch), has_touch_screen: true)
  tab.finger_down("Turn right", 30.0, 30.0)
  wait(19s)
  tab.resize(844, 390)
  turn = tab.bounding_box("Turn right")
  while not shows_finish(tab) { wait(10ms) }
  tab.finger_up()
  next = tab.bounding_box("Next cavern")
  (tab, (turn.x + 15.0 - next.x, turn.y + 15.0 - next.y))
}

test "a tap where Turn right was is ignored if it begins in the finish's first second" {
  set_time_limit(180s)
  (tab, (x, y)) = open_finish()
  touches: List<(Duration, Duration)> = if each(true, false) {
    [(150ms, 150ms), (800ms, 800ms)]
  } else {
    [(800ms, 1200ms)]
  }

  var now = 0ms
  for (lands, lifts) in touches + [(1500ms, 1500ms)] {
    wait(lands - now)
    tab.finger_down("Next cavern", x, y)
    wait(lifts - lands)
    tab.finger_up()
    now = lifts
    expect shows_finish(tab) == (lands < 1s)
  }

  expect tab.texts(css("h1")) == ["Like for Like"]
}

test "keys work on the finish at once, and so does a finish that's come back to" {
  set_time_limit(180s)
  (tab, _) = open_finish()
  wait(150ms)
  way = each("r", "enter", "escape")
  tab.press(way)
  if way == "escape" {
    tab.tap("Back to your stone")
    tab.tap("Next cavern")
  }

  expect tab.texts(css("h1")) == [if way == "r" { "First Scratch" } else { "Like for Like" }]
  expect clock(tab) == "0:00.0"
}

test "in its first second, no press on any part of a finish changes it or moves its focus" {
  set_time_limit(300s)
  tab = open_course(Course(:first_scratch), has_touch_screen: true)

  // The second of these runs ends in dust, and its finish has a first second of its own.
  for (key, seconds) in [("right", 19), ("left", 46)] {
    tab.resize(200, 200)
    tab.key_down(key)
    wait(1s * seconds)
    tab.resize(844, 390)
    while not shows_finish(tab) { wait(10ms) }
    tab.key_up(key)
    (shown, focused) = (tab.screen(), tab.name_of(css(":focus")))
    buttons =
      List.filled_by(tab.count(css("footer button")), i => css("footer :nth-child({i + 1})"))
    for delay in [0ms, 500ms, 450ms] {
      wait(delay)
      for part in buttons + [css("#verdict"), css("#survey")] {
        tab.tap(part)
        tab.click(part)
        expect tab.screen() == shown and tab.is_focused(focused)
      }
    }

    // The mouse goes down in time to be ignored, however long it stays down.
    tab.hover("Roll again")
    tab.pointer_down()
    wait(1s)
    tab.pointer_up()
    expect tab.screen() == shown
    tab.click("Roll again")
    expect clock(tab) == "0:00.0"
  }
}
