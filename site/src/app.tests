import test_tabs { BrowserTab, css }
import ./helpers/courses { Course }
import ./helpers/page { hold, open_game, open_menu, shows_menu, stone_place }

with test_tabs

test "muting is remembered" {
  tab = open_game()
  tab.press("m")
  tab.reload()
  tab.click("Play First Scratch")
  expect tab.attribute("Mute", "aria-pressed") == "true"
  tab.click("Mute")
  expect tab.attribute("Mute", "aria-pressed") == "false"
}

type Screen = first_menu | playing | paused | choice | finish | menu_over_finish

fn open_screen(screen: Screen) -> BrowserTab {
  if screen == :first_menu { return open_menu() }
  tab = open_game()
  tab.resize(200, 200)
  has_finished = screen is :finish | :menu_over_finish
  hold(tab, "right", if has_finished { 20s } else { 1s })
  expect tab.is_visible("Out into the daylight") == has_finished
  if screen is :paused | :choice | :menu_over_finish { tab.press("escape") }
  if screen == :choice { tab.click("The Parting, 0 of 9 stars") }
  tab
}

test "every shortcut works on every screen, and holding its key doesn't undo it" {
  set_time_limit(300s)
  screen = each(Screen.all)
  (tab, command) = (open_screen(screen), each(commands))
  (showed_menu, showed) = (shows_menu(tab), tab.screen())
  keys = command.keys.split('+').list()
  for key in keys { tab.key_down(key) }
  for _ in 0..3 {
    match command.id {
      :take_back if screen == :playing => {
        expect stone_place(tab) == Course(:first_scratch).start().position()
        expect tab.texts(css("#time")) == ["0:01.0"]
      }
      :take_back => expect tab.screen() == showed
      :restart => expect tab.texts(css("#time")) == ["0:00.0"]
      :pause => expect shows_menu(tab) != showed_menu
      :mute => expect tab.stored(:local, "muted") == "true" and shows_menu(tab) == showed_menu
    }

    tab.key_repeat(keys[keys.size - 1])
  }
}

test "Shift with M mutes, and Shift with R starts over, but not with Ctrl too" {
  tab = open_game()
  tab.resize(200, 200)
  hold(tab, "right", 1s)
  tab.press("shift+m")
  expect tab.attribute("Mute", "aria-pressed") == "true"
  tab.press("ctrl+shift+r")
  expect tab.texts(css("#time")) == ["0:01.0"]
  tab.press("shift+r")
  expect tab.texts(css("#time")) == ["0:00.0"]
}
