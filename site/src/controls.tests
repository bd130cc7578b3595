import test_tabs { css }
import ./helpers/courses { Course }
import ./helpers/page { held_turn, open_course, open_game }

with test_tabs

test "the latest key decides, and letting it go returns to the other" {
  tab = open_game()
  tab.key_down("d")
  tab.key_down("left")
  tab.key_repeat("d")
  expect held_turn(tab) == "Turn left"
  tab.key_up("left")
  expect held_turn(tab) == "Turn right"
  tab.key_up("d")
  expect held_turn(tab) is none
}

test "on a phone, a finger turns the stone until it lifts or is interrupted" {
  tab = open_game()
  tab.resize(360, 700)
  expect not tab.overflows_horizontally(css("main"))
  tab.finger_down("Turn right", 30.0, 30.0)
  tab.finger_move("Turn right", 30.0, -200.0)
  expect held_turn(tab) == "Turn right"
  if each(true, false) { tab.finger_up() } else { tab.cancel_touch() }
  expect held_turn(tab) is none
}

test "of two fingers and a key, the latest that's still down decides" {
  tab = open_course(Course(:first_scratch), has_touch_screen: true)
  tab.resize(390, 844)
  tab.finger_down("Turn right", 30.0, 30.0)
  tab.finger_down("Turn left", 30.0, 30.0, finger: 2)
  expect held_turn(tab) == "Turn left"
  tab.key_down("d")
  expect held_turn(tab) == "Turn right"
  tab.key_up("d")
  expect held_turn(tab) == "Turn left"
  tab.finger_up(finger: 2)
  expect held_turn(tab) == "Turn right"
  tab.finger_up()
  expect held_turn(tab) is none
}
