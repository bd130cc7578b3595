// The buttons at the top. Unless a test says otherwise, it's First Scratch on a phone.
import test_tabs { BrowserTab, css, wait }
import ./app { held_way }
import ./caverns { Course }
import ./take_back { clock, open_course }

with test_tabs

// A finger has been on "Turn right" for three seconds, and still is.
fn open_turning() -> BrowserTab {
  tab = open_course(Course(:first_scratch), has_touch_screen: true)
  tab.resize(390, 844)
  tab.finger_down("Turn right", 30.0, 30.0)
  wait(3s)
  tab
}

fn tap_with_second_finger(tab: BrowserTab, label: Str) {
  tab.finger_down(label, 20.0, 20.0, finger: 2)
  tab.finger_up(finger: 2)
}

test "a second finger mutes and unmutes, while the first goes on turning the stone" {
  set_time_limit(120s)
  tab = open_turning()
  for is_muted in ["true", "false"] {
    tap_with_second_finger(tab, "Mute")
    expect tab.attribute("Mute", "aria-pressed") == is_muted and held_way(tab) == "Turn right"
  }
}

test "a second finger starts over, and the first turns the new stone at once" {
  set_time_limit(120s)
  tab = open_turning()
  tap_with_second_finger(tab, "Start over")
  expect clock(tab) == "0:00.0"
  wait(1s)
  expect clock(tab) == "0:01.0" and held_way(tab) == "Turn right"
}

test "a second finger pauses, and neither finger presses anything in the menu" {
  set_time_limit(120s)
  tab = open_turning()
  tap_with_second_finger(tab, "Pause")
  wait(1s)
  expect tab.is_visible("Keep rolling")
  tab.finger_up()
  wait(1s)
  tab.tap("Keep rolling")
  wait(1s)
  expect tab.texts(css("h1, #time, .prompt")) == ["First Scratch", "0:03.0", "Turn to go on."]
}
