// Taking back five seconds, on the page. Unless a test says otherwise, it's The Assay's quartz.
import test_tabs { BrowserTab, css, role, wait }
import ./caverns { CavernName }
import ./helpers/courses { Course }
import ./helpers/page {
  clock, gauges, held_turn, hold, open_course, shows_choice, sit_out_first_second, stone_place,
}
import ./helpers/pixels { map_patch }
import ./vector { Vector }

with test_tabs

const quartz = Course(:assay, stone: :quartz)
const start = Vector(6000.0, 697.0)

test "Z goes back five seconds, keeps the clock and the glowworm, and a held key turns on" {
  set_time_limit(180s)
  tab = open_course(quartz)
  tab.key_down("left")
  wait(7s)
  on_slope = stone_place(tab)
  expect gauges(tab) == ["0:07.0", "100%", "Sharp", "0 of 3"]
  wait(1s)
  expect gauges(tab)[3] == "1 of 3"
  wait(2s)
  on_lip = stone_place(tab)
  wait(2s)
  expect tab.texts(role(:status)) == ["There's a plug of fluorite to the right."]
  expect stone_place(tab).y > 1900.0 and gauges(tab) == ["0:12.0", "100%", "Sharp", "1 of 3"]

  tab.press("z")
  expect stone_place(tab) == on_slope and tab.count(css(".advice span")) == 0
  expect gauges(tab) == ["0:12.0", "100%", "Sharp", "1 of 3"]
  wait(3s)
  expect stone_place(tab) == on_lip and gauges(tab) == ["0:15.0", "100%", "Sharp", "1 of 3"]
}

test "each press goes five seconds further, as far as the start, and the clock runs on" {
  set_time_limit(180s)
  tab = open_course(quartz)
  hold(tab, "left", 12s)
  for place in [quartz.place_at(:left, 7s), quartz.place_at(:left, 2s), start, start] {
    tab.press("z")
    expect stone_place(tab) == place and clock(tab) == "0:12.0"
  }

  wait(1s)
  expect clock(tab) == "0:13.0" and stone_place(tab).distance(start) < 20.0
}

test "a later press doesn't count the seconds that were taken back" {
  set_time_limit(180s)
  tab = open_course(quartz)
  tab.key_down("left")
  wait(12s)
  tab.press("z")
  wait(2s)
  tab.press("z")
  expect stone_place(tab) == quartz.place_at(:left, 4s) and clock(tab) == "0:14.0"
}

test "holding Z down counts once" {
  set_time_limit(180s)
  tab = open_course(quartz)
  hold(tab, "left", 12s)
  tab.key_down("z")
  for _ in 0..3 { tab.key_repeat("z") }
  expect stone_place(tab) == quartz.place_at(:left, 7s)
}

// Gives the finish's figures.
fn roll_out(tab: BrowserTab) -> List<Text> {
  hold(tab, "left", 12s)
  hold(tab, "right", 24s)
  tab.resize(800, 600)
  sit_out_first_second()
  expect tab.is_visible("Out into the daylight")
  tab.texts(css(".figure"))
}

test "a run that's been taken back wins stars and records, and its line leaves that stretch out" {
  set_time_limit(300s)
  tab = open_course(quartz)
  hold(tab, "right", 3s)
  to_wall = start.toward(stone_place(tab), 0.7)
  expect to_wall.x > 6300.0 and gauges(tab)[3] == "1 of 3"
  tab.press("z")
  expect roll_out(tab) == ["0:38.2", "63%", "2"] and tab.count(css(".earned")) == 2
  places = [to_wall, quartz.place_at(:left, 2s), quartz.place_at(:left, 7s)]
  line = places.map(place => map_patch(tab, CavernName.assay.plan(), place))

  // Z changes nothing on the finish, or in the choice that it opens.
  finish = tab.screen()
  tab.press("z")
  expect tab.screen() == finish
  tab.click("Change stone")
  tab.press("z")
  expect shows_choice(tab, "The Assay") and tab.is_visible("Quartz, hardness 7, 2 stars")
  expect tab.texts(css(".best")) == ["0:38.2 · 63% kept"]
  tab.press("escape")
  wait(100ms)
  expect tab.screen() == finish
  expect places.map(place => map_patch(tab, CavernName.assay.plan(), place)) == line

  // A run that never went to the wall has the same line.
  tab.click("Roll again")
  tab.resize(200, 200)
  expect roll_out(tab) == ["0:35.2", "63%", "1"]
  expect places.map(place => map_patch(tab, CavernName.assay.plan(), place)) == line

  // One that rolled there and back doesn't.
  tab.click("Roll again")
  tab.resize(200, 200)
  hold(tab, "right", 3s)
  hold(tab, "left", 2s)
  _ = roll_out(tab)
  expect map_patch(tab, CavernName.assay.plan(), to_wall) != line[0]
}

test "Z does nothing in the menu or its choice, and time spent paused doesn't count" {
  set_time_limit(180s)
  tab = open_course(quartz)
  hold(tab, "left", 7s)
  tab.press("escape")
  is_choosing = each(false, true)
  if is_choosing { tab.click("The Sieve, 0 of 9 stars") }
  tab.press("z")
  wait(10s)
  if is_choosing { tab.press("escape") }
  tab.press("escape")
  expect stone_place(tab) == quartz.place_at(:left, 7s)
  tab.press("z")
  expect stone_place(tab) == quartz.place_at(:left, 2s) and clock(tab) == "0:07.0"
}

test "Z doesn't start the clock, and never reaches into an earlier run" {
  set_time_limit(180s)
  tab = open_course(quartz)
  tab.press("z")
  wait(1s)
  expect clock(tab) == "0:00.0"
  hold(tab, "left", 12s)
  tab.press("r")
  hold(tab, "left", 2s)
  for _ in 0..2 {
    tab.press("z")
    expect stone_place(tab) == start and gauges(tab) == ["0:02.0", "100%", "Sharp", "0 of 3"]
  }
}

test "in Like for Like, Z works with Shift, as a tap does, but not with Ctrl, Alt or Meta" {
  set_time_limit(180s)
  tab = open_course(Course(:like_for_like), has_touch_screen: true)
  first = stone_place(tab)
  hold(tab, "right", 3s)
  rolled = stone_place(tab)
  for keys in ["ctrl+z", "alt+z", "meta+z", "ctrl+shift+z", "y"] { tab.press(keys) }
  expect stone_place(tab) == rolled and rolled != first
  match each("z", "shift+z", "tap") {
    "tap" => tab.tap("Take back")
    keys => tab.press(keys)
  }

  expect stone_place(tab) == first and clock(tab) == "0:03.0"
}

test "the button goes back just five seconds, however it's pressed" {
  set_time_limit(180s)
  tab = open_course(quartz)
  tab.key_down("left")
  wait(7s)
  for how in ["click", "tap", "space", "enter"] {
    tab.focus("Take back")
    match how {
      "click" => tab.click("Take back")
      "tap" => tab.tap("Take back")
      key => {
        tab.key_down(key)
        tab.key_repeat(key)
        tab.key_up(key)
      }
    }

    expect stone_place(tab) == quartz.place_at(:left, 2s)
    wait(5s)
  }
}

test "a second finger takes back while the first goes on turning the stone" {
  set_time_limit(180s)
  tab = open_course(quartz, has_touch_screen: true)
  tab.finger_down("Turn left", 30.0, 30.0)
  wait(7s)
  tab.finger_down("Take back", 20.0, 20.0, finger: 2)
  tab.finger_up(finger: 2)
  expect stone_place(tab) == quartz.place_at(:left, 2s) and held_turn(tab) == "Turn left"
  wait(2s)
  expect stone_place(tab) == quartz.place_at(:left, 4s)
}
