// The gauges, the scale and the buttons at the top.
import test_tabs { BrowserTab, css, role, wait }
import ./helpers/courses { Course }
import ./helpers/layout { all_windows, expect_in_view }
import ./helpers/page { clock, gauges, held_turn, hold, open_course, open_game, stone_place }
import ./vector { Vector }

with test_tabs

test "the clock waits for the first turn, and the gauges follow the run" {
  set_time_limit(120s)
  tab = open_game()
  wait(1s)
  expect gauges(tab) == ["0:00.0", "100%", "Sharp", "0 of 3"]
  expect tab.has_text(role(:status), "Hold → or ← to turn")
  hold(tab, "right", 5s)
  expect gauges(tab) == ["0:05.0", "100%", "Sharp", "1 of 3"]
  expect tab.texts(css(".touched b")) == ["3 Calcite"]
  expect tab.has_text(role(:status), "Calcite is softer")
  if each(true, false) { tab.press("r") } else { tab.click("Start over") }
  wait(1s)
  expect gauges(tab) == ["0:00.0", "100%", "Sharp", "0 of 3"]
}

test "the gauges follow the stone as it's ground, and the finish has its figures" {
  set_time_limit(180s)
  tab = open_course(Course(:first_scratch))
  tab.key_down("right")
  readings: List<(Duration, List<Text>)> = [
    (11s, ["0:11.0", "95%", "Sharp"]),
    (1s, ["0:12.0", "94%", "Dulled"]),
    (4s, ["0:16.0", "81%", "Dulled"]),
    (1s, ["0:17.0", "74%", "Blunt"]),
    (1s, ["0:18.0", "69%", "Gone"]),
  ]
  for (delay, shown) in readings {
    wait(delay)
    expect tab.texts(css("#time, #kept, #corners")) == shown
  }

  wait(2s)
  expect tab.texts(css(".figure")) == ["0:19.3", "68%", "2"] and tab.count(css(".earned")) == 2
}

test "the scale gives each mineral's Mohs number, and says what it will do" {
  tab = open_game()
  expect tab.texts(css(".scale b")) == ["1 Talc", "3 Calcite", "4 Fluorite", "7 Quartz", "8 Topaz"]
  expect tab.texts(css(".scale small"))
    == ["you carve it", "you carve it", "your match", "grinds you", "grinds you"]
}

test "the longest title and the four buttons are in view, in any window that the finish fits" {
  set_time_limit(300s)
  tab = open_course(Course(:harder_than_the_hill), has_touch_screen: each(true, false))
  labels: List<Text> = ["Mute", "Take back", "Start over", "Pause"]
  expect List.filled_by(4, i => tab.name_of(css(".tools button:nth-child({i + 1})"))) == labels

  // These are just wider than a size where the layout at the top changes.
  for (width, height) in all_windows() + [(341, 568), (761, 320), (761, 600), (901, 320)] {
    tab.resize(width, height)
    buttons = tab.bounding_boxes(css(".tools button"))
    expect buttons.size == 4 and buttons.all(box => box.width >= 32.0 and box.height >= 32.0)
    expect_in_view(tab, buttons + tab.bounding_boxes(css("h1, .gauges, .minimap")))
    below = tab.bounding_boxes(css(".advice span, .turn, .scale"))
    expect below.size == 4 and not below.any(part => buttons.any(box => box.overlaps(part)))
    expect not tab.overflows_horizontally(css("h1, .top"))
  }
}

// It's First Scratch on a phone. A finger has been on "Turn right" for three seconds, and still is.
fn open_turning() -> BrowserTab {
  tab = open_course(Course(:first_scratch), has_touch_screen: true)
  tab.resize(390, 844)
  tab.finger_down("Turn right", 30.0, 30.0)
  wait(3s)
  tab
}

fn tap_with_second_finger(tab: BrowserTab, label: Str) {
  tab.finger_down(label, 20.0, 20.0, finger: 2)
  tab.finger_up(finger: 2)
}

test "a second finger mutes and unmutes, while the first goes on turning the stone" {
  set_time_limit(120s)
  tab = open_turning()
  for is_muted in ["true", "false"] {
    tap_with_second_finger(tab, "Mute")
    expect tab.attribute("Mute", "aria-pressed") == is_muted and held_turn(tab) == "Turn right"
  }
}

test "a second finger starts over, and the first turns the new stone at once" {
  set_time_limit(120s)
  tab = open_turning()
  tap_with_second_finger(tab, "Start over")
  expect clock(tab) == "0:00.0"
  wait(1s)
  expect clock(tab) == "0:01.0" and held_turn(tab) == "Turn right"
}

test "a second finger pauses, and neither finger presses anything in the menu" {
  set_time_limit(120s)
  tab = open_turning()
  tap_with_second_finger(tab, "Pause")
  wait(1s)
  expect tab.is_visible("Keep rolling")
  tab.finger_up()
  wait(1s)
  tab.tap("Keep rolling")
  wait(1s)
  expect tab.texts(css("h1, #time, .prompt")) == ["First Scratch", "0:03.0", "Turn to go on."]
}

test "Take back acts as a second finger lands, and Start over as it lifts" {
  set_time_limit(180s)
  tab = open_turning()
  wait(4s)
  tab.finger_down("Take back", 20.0, 20.0, finger: 2)
  expect clock(tab) == "0:07.0" and stone_place(tab) == Vector(1313.0, 713.0)
  wait(1s)
  expect clock(tab) == "0:08.0" and stone_place(tab) == Vector(1652.0, 746.0)
  tab.finger_up(finger: 2)
  expect stone_place(tab) == Vector(1652.0, 746.0)

  tab.finger_down("Start over", 20.0, 20.0, finger: 2)
  wait(1s)
  expect clock(tab) == "0:09.0"
  tab.finger_up(finger: 2)
  expect clock(tab) == "0:00.0"
}

type Press =
  | key
  | mouse
  | enter
  | lone_finger
  | second_finger
  | finger_that_lands_first
  | finger_that_lifts_last

// Presses a button in a new run that has been rolling, and gives all that the page then shows. It's
// left unmuted, and out of the menu.
fn outcome_of(tab: BrowserTab, button: Str, press: Press) -> List<Text> {
  tab.press("r")
  tab.finger_down("Turn right", 30.0, 30.0)
  wait(600ms)
  if press is not (:second_finger | :finger_that_lifts_last) { tab.finger_up() }
  match press {
    :key => {
      title = tab.attribute(button, "title") else panic("each button's title names its key")
      key = title.split_text("(").list()[1].replace(")", "").lower_ascii()
      tab.press(if key == "esc" { "escape" } else { key })
    }
    :mouse => tab.click(button)
    :enter => tab.press_in(button, "enter")
    :lone_finger => tab.tap(button)
    :second_finger => {
      tap_with_second_finger(tab, button)
      tab.finger_up()
    }
    :finger_that_lands_first => {
      tab.finger_down(button, 20.0, 20.0, finger: 2)
      tab.finger_down("Turn right", 30.0, 30.0)
      tab.finger_up(finger: 2)
      tab.finger_up()
    }
    :finger_that_lifts_last => {
      tab.finger_down(button, 20.0, 20.0, finger: 2)
      tab.finger_up()
      tab.finger_up(finger: 2)
    }
  }

  dialogs = tab.count(css("dialog"))
  if dialogs > 0 { tab.press("escape") }
  is_muted = tab.attribute("Mute", "aria-pressed") == "true"
  if is_muted { tab.press("m") }
  tab.texts(css("h1, #time")) + ["{dialogs} {is_muted} {stone_place(tab).x}"]
}

test "every button at the top does just what its key does, however it's pressed" {
  set_time_limit(300s)
  tab = open_course(Course(:first_scratch), has_touch_screen: true)

  // The menu opens under Pause in the first of these, and its backdrop does in the second.
  (width, height) = each((320, 568), (700, 320))
  tab.resize(width, height)
  var outcomes = Set<List<Text>>()
  for place in 1..=tab.count(css(".tools button")) {
    button = css(".tools button:nth-child({place})")
    by_key = outcome_of(tab, button, :key)
    outcomes.add(by_key)
    for press in Press.all[1..] {
      expect (press, outcome_of(tab, button, press)) == (press, by_key)
    }
  }

  expect outcomes.size == 4
}

test "a second finger that slides off Start over, or onto it, doesn't press it" {
  set_time_limit(120s)
  tab = open_turning()
  (from, to) = each(("Start over", css(".gauges")), (css(".gauges"), "Start over"))
  tab.finger_down(from, 20.0, 20.0, finger: 2)
  tab.finger_move(to, 20.0, 20.0, finger: 2)
  tab.finger_up(finger: 2)
  expect clock(tab) == "0:03.0" and held_turn(tab) == "Turn right"
}

test "a double tap on Pause doesn't press what opens under it" {
  tab = open_course(Course(:first_scratch), has_touch_screen: true)
  tab.resize(700, 320)
  pause = tab.bounding_box("Pause")
  tab.tap("Pause")
  menu = tab.bounding_box(css(".menu"))
  tab.finger_down(css(".menu"), pause.x + 20.0 - menu.x, pause.y + 20.0 - menu.y)
  tab.finger_up()
  expect tab.is_visible("Play First Scratch")
}
