import test_tabs { BrowserTab, css, role, wait }
import ./helpers/courses { Course }
import ./helpers/page { gauges, held_turn, hold, open_game, open_menu, shows_menu, stone_place }

with test_tabs

test "the clock waits for the first turn, and the gauges follow the run" {
  set_time_limit(120s)
  tab = open_game()
  wait(1s)
  expect gauges(tab) == ["0:00.0", "100%", "Sharp", "0 of 3"]
  expect tab.has_text(role(:status), "Hold → or ← to turn")
  hold(tab, "right", 5s)
  expect gauges(tab) == ["0:05.0", "100%", "Sharp", "1 of 3"]
  expect tab.texts(css(".touched b")) == ["3 Calcite"]
  expect tab.has_text(role(:status), "Calcite is softer")
  if each(true, false) { tab.press("r") } else { tab.click("Start over") }
  wait(1s)
  expect gauges(tab) == ["0:00.0", "100%", "Sharp", "0 of 3"]
}

test "the scale gives each mineral's Mohs number, and says what it will do" {
  tab = open_game()
  expect tab.texts(css(".scale b")) == ["1 Talc", "3 Calcite", "4 Fluorite", "7 Quartz", "8 Topaz"]
  expect tab.texts(css(".scale small"))
    == ["you carve it", "you carve it", "your match", "grinds you", "grinds you"]
}

test "the latest key decides, and letting it go returns to the other" {
  tab = open_game()
  tab.key_down("d")
  tab.key_down("left")
  tab.key_repeat("d")
  expect held_turn(tab) == "Turn left"
  tab.key_up("left")
  expect held_turn(tab) == "Turn right"
  tab.key_up("d")
  expect held_turn(tab) is none
}

test "on a phone, a finger turns the stone until it lifts or is interrupted" {
  tab = open_game()
  tab.resize(360, 700)
  expect not tab.overflows_horizontally(css("main"))
  tab.finger_down("Turn right", 30.0, 30.0)
  tab.finger_move("Turn right", 30.0, -200.0)
  expect held_turn(tab) == "Turn right"
  if each(true, false) { tab.finger_up() } else { tab.cancel_touch() }
  expect held_turn(tab) is none
}

test "muting is remembered" {
  tab = open_game()
  tab.press("m")
  tab.reload()
  tab.click("Play First Scratch")
  expect tab.attribute("Mute", "aria-pressed") == "true"
  tab.click("Mute")
  expect tab.attribute("Mute", "aria-pressed") == "false"
}

type Screen = first_menu | playing | paused | choice | finish | menu_over_finish

fn open_screen(screen: Screen) -> BrowserTab {
  if screen == :first_menu { return open_menu() }
  tab = open_game()
  tab.resize(200, 200)
  has_finished = screen is :finish | :menu_over_finish
  hold(tab, "right", if has_finished { 20s } else { 1s })
  expect tab.is_visible("Out into the daylight") == has_finished
  if screen is :paused | :choice | :menu_over_finish { tab.press("escape") }
  if screen == :choice { tab.click("The Parting, 0 of 9 stars") }
  tab
}

test "every shortcut works on every screen, and holding its key doesn't undo it" {
  set_time_limit(300s)
  screen = each(Screen.all)
  (tab, command) = (open_screen(screen), each(commands))
  (showed_menu, showed) = (shows_menu(tab), tab.screen())
  keys = command.keys.split('+').list()
  for key in keys { tab.key_down(key) }
  for _ in 0..3 {
    match command.id {
      :take_back if screen == :playing => {
        expect stone_place(tab) == Course(:first_scratch).start().position()
        expect tab.texts(css("#time")) == ["0:01.0"]
      }
      :take_back => expect tab.screen() == showed
      :restart => expect tab.texts(css("#time")) == ["0:00.0"]
      :pause => expect shows_menu(tab) != showed_menu
      :mute => expect tab.stored(:local, "muted") == "true" and shows_menu(tab) == showed_menu
    }

    tab.key_repeat(keys[keys.size - 1])
  }
}

test "Shift with M mutes, and Shift with R starts over, but not with Ctrl too" {
  tab = open_game()
  tab.resize(200, 200)
  hold(tab, "right", 1s)
  tab.press("shift+m")
  expect tab.attribute("Mute", "aria-pressed") == "true"
  tab.press("ctrl+shift+r")
  expect tab.texts(css("#time")) == ["0:01.0"]
  tab.press("shift+r")
  expect tab.texts(css("#time")) == ["0:00.0"]
}
