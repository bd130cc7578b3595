// Pausing, and the wait for a turn that may follow it. A pause never changes a run.
import random
import test_tabs { BrowserTab, css, wait }
import ./figures { time_text }
import ./handling { Turn }
import ./helpers/courses { Course, frame, roll, shown_place }
import ./helpers/layout { all_windows, expect_in_view }
import ./helpers/page {
  choose, clock, gauges, held_turn, hold, is_waiting, open_course, open_game, pick, playing,
  shows_menu, stone_place,
}
import ./run { Run }
import ./vector { Vector }

with test_tabs

// This stone hangs from a roof at 0:07.0, so it drops if it goes on without a turn.
const topaz = Course(:assay, stone: :topaz)

fn leave_and_return(tab: BrowserTab) {
  tab.hide()
  tab.show()
}

test "pausing, or leaving the tab, stops the clock, and only leaving lets go of the keys" {
  set_time_limit(120s)
  tab = open_game()
  tab.key_down("right")
  wait(1s)
  how = each("key", "button", "leave")
  match how {
    "key" => tab.press("escape")
    "button" => tab.click("Pause")
    else => leave_and_return(tab)
  }

  wait(1s)
  tab.click("Keep rolling")
  expect tab.texts(css("#time")) == ["0:01.0"]
  expect tab.count(css(".held")) == if how == "leave" { 0 } else { 1 }
  wait(1s)
  expect tab.texts(css("#time")) == [if how == "leave" { "0:01.0" } else { "0:02.0" }]
}

test "leaving the tab opens no menu before the first turn, or on the finish" {
  set_time_limit(180s)
  tab = open_course(Course(:first_scratch))
  leave_and_return(tab)
  expect not shows_menu(tab) and not is_waiting(tab) and clock(tab) == "0:00.0"
  hold(tab, "right", 20s)
  leave_and_return(tab)
  expect not shows_menu(tab) and tab.texts(css(".figure")) == ["0:19.3", "68%", "2"]
}

test "a touch that's canceled just before the tab is left counts as letting go" {
  tab = open_course(Course(:first_scratch), has_touch_screen: true)
  tab.finger_down("Turn right", 30.0, 30.0)
  wait(1s)
  tab.cancel_touch()
  leave_and_return(tab)
  tab.click("Keep rolling")
  wait(1s)
  expect not is_waiting(tab) and clock(tab) == "0:02.0"
}

test "the game stays paused while Escape is held" {
  tab = open_game()
  hold(tab, "right", 1s)
  tab.key_down("escape")
  tab.key_repeat("escape")
  expect tab.is_visible("Keep rolling")
}

test "a key that's down as the menu closes keeps the stone on its roof" {
  set_time_limit(180s)
  (course, seconds) = each((topaz, 7), (Course(:overhang), 5))
  tab = open_course(course)
  tab.key_down("right")
  wait(1s * seconds)
  tab.press("escape")
  if each(false, true) {
    tab.key_up("right")
    wait(1s)
    tab.key_down("right")
  }

  tab.press("escape")
  expect not is_waiting(tab)
  wait(1s)
  expect stone_place(tab) == course.place_at(:right, 1s * (seconds + 1))
    and stone_place(tab).y < 600.0
  expect clock(tab) == "0:0{seconds + 1}.0"
}

// The game is paused at 0:07.0, and goes back to the cavern with no key that counts.
fn open_wait(by_leaving: Bool = false) -> BrowserTab {
  tab = open_course(topaz)
  tab.key_down("right")
  wait(7s)
  if by_leaving {
    leave_and_return(tab)
    tab.key_repeat("right")
  } else {
    tab.press("escape")
    tab.key_up("right")
  }

  tab.click("Keep rolling")
  tab
}

fn expect_wait_at(tab: BrowserTab, place: Vector) {
  wait(3s)
  expect stone_place(tab) == place and clock(tab) == "0:07.0" and is_waiting(tab)
}

test "a stone that was being turned waits for the next turn, even through another pause" {
  set_time_limit(180s)
  has_left = each(false, true)
  tab = open_wait(by_leaving: has_left)
  expect_wait_at(tab, topaz.place_at(:right, 7s))
  tab.press("escape")
  expect tab.is_visible("Keep rolling") and not is_waiting(tab)
  tab.press("escape")
  if has_left { tab.key_repeat("right") }
  expect_wait_at(tab, topaz.place_at(:right, 7s))
  if has_left { tab.key_up("right") }

  match each("key", "mouse", "finger") {
    "key" => tab.key_down("right")
    "finger" => tab.finger_down("Turn right", 30.0, 30.0)
    else => {
      tab.hover("Turn right")
      tab.pointer_down()
    }
  }

  expect not is_waiting(tab)
  wait(1s)
  expect stone_place(tab) == topaz.place_at(:right, 8s) and clock(tab) == "0:08.0"
}

test "Z and M work in the wait and don't end it, and R begins a run that has no wait" {
  set_time_limit(180s)
  tab = open_wait()
  wait(3s)
  tab.press("z")
  tab.press("m")
  expect tab.attribute("Mute", "aria-pressed") == "true"
  expect_wait_at(tab, topaz.place_at(:right, 2s))
  tab.press("r")
  wait(1s)
  expect gauges(tab) == ["0:00.0", "100%", "Sharp", "0 of 3"] and not is_waiting(tab)
}

test "the wait outlasts a look at a choice, but not the choosing of a stone" {
  set_time_limit(180s)
  tab = open_wait()
  tab.press("escape")
  pick(tab, "The Sieve")
  if each(false, true) {
    choose(tab, "Calcite")
    wait(2s)
    expect playing(tab) == ["The Sieve", "0:00.0", "100%", "3 Calcite"] and not is_waiting(tab)
  } else {
    for _ in 0..2 { tab.press("escape") }
    expect_wait_at(tab, Vector(4427.0, 297.0))
    hold(tab, "right", 1s)
    expect clock(tab) == "0:08.0" and stone_place(tab) == Vector(3962.0, 302.0)
  }
}

test "only a turn ends the wait, and it needn't be the one from before the pause" {
  set_time_limit(180s)
  tab = open_wait()
  for keys in ["ctrl+right", "alt+left", "up"] { tab.press(keys) }
  expect_wait_at(tab, Vector(4427.0, 297.0))
  for _ in 0..2 { tab.press("z") }
  expect_wait_at(tab, Vector(6000.0, 697.0))
  expect gauges(tab)[3] == "1 of 3"
  hold(tab, "a", 1s)
  expect not is_waiting(tab) and clock(tab) == "0:08.0"
  expect stone_place(tab) == Vector(5693.0, 727.0)
}

test "a turning button that the mouse held through the menu has to be pressed again" {
  set_time_limit(180s)
  tab = open_course(topaz)
  tab.hover("Turn right")
  tab.pointer_down()
  wait(7s)
  for _ in 0..2 { tab.press("escape") }
  expect_wait_at(tab, Vector(4427.0, 297.0))
  expect held_turn(tab) is none
  tab.pointer_up()
  expect_wait_at(tab, Vector(4427.0, 297.0))
  tab.hover("Turn right")
  tab.pointer_down()
  wait(1s)
  expect clock(tab) == "0:08.0" and stone_place(tab) == Vector(3962.0, 302.0)
}

test "the wait's words are in view beside a long sign, in any window that the finish fits" {
  set_time_limit(180s)
  tab = open_course(topaz, has_touch_screen: each(true, false))
  tab.key_down("right")
  wait(100ms)
  tab.press("escape")
  tab.key_up("right")
  tab.press("escape")
  expect is_waiting(tab) and tab.has_text(css(".advice"), "You're topaz.")
  for (width, height) in all_windows() {
    tab.resize(width, height)
    words = tab.bounding_box(css(".prompt"))
    for other in tab.bounding_boxes(
      css("h1, .gauges, .tools, .minimap, .advice span, .bottom > *")
    ) {
      expect_in_view(tab, [words, other])
    }
  }
}

test "a fast stone stays in view while it waits, on a narrow screen" {
  set_time_limit(180s)
  velocity = Course(:first_scratch).after(:right, 13s).world.body.velocity
  expect velocity.x > 600.0
  tab = open_course(Course(:first_scratch))
  tab.key_down("right")
  wait(13s)
  tab.press("escape")
  tab.key_up("right")
  tab.press("escape")
  tab.resize(310, 568)
  wait(3s)

  // A pixel is two millimeters, and nothing else here is as blue as fluorite.
  hub = Vector(155.0, 284.0).minus(velocity.unit().times(100.0))
  color = tab.color_at(css("#stage"), hub.x, hub.y)
  expect color.b > 200 and color.r > color.g
}

test "a stone that wasn't being turned goes on at once" {
  tab = open_game()
  hold(tab, "right", 1s)
  tab.press("escape")
  tab.press("escape")
  expect not is_waiting(tab)
  wait(1s)
  expect clock(tab) == "0:02.0"
}

test "First Scratch ends the same with two pauses as with none" {
  set_time_limit(180s)
  tab = open_course(Course(:first_scratch))
  for seconds in [5, 7] {
    tab.key_down("right")
    wait(1s * seconds)
    tab.press("escape")
    tab.key_up("right")
    tab.press("escape")
    wait(2s)
  }

  hold(tab, "right", 8s)
  expect tab.texts(css(".figure")) == ["0:19.3", "68%", "2"]
}

test "a key that's held in the menu or on the finish doesn't set a new run going" {
  set_time_limit(180s)
  tab = open_course(Course(:first_scratch))
  tab.key_down("right")
  (seconds, escapes) = each((1, 1), (20, 0), (20, 2))
  wait(1s * seconds)
  for key in ["left", "a"][..escapes] {
    tab.press("escape")
    tab.key_down(key)
  }

  tab.press("r")
  wait(1s)
  expect clock(tab) == "0:00.0" and held_turn(tab) is none and not is_waiting(tab)
}

// What a player is owed, whatever they do: a run that's only ever been given their own turns.
type Player {
  run: Run,
  // The keys and the finger that are down, and those of them that count, oldest first.
  down: List<Text> = [],
  counted: List<(Text, Turn)> = [],
  is_in_menu: Bool = false,
  owes_turn: Bool = false,
}

type Act = key(Text, Turn) | finger(Turn) | escape | button | leave | take_back | restart | frame

const acts: List<Act> = [
  :key("right", :right), :key("d", :right), :key("left", :left), :finger(:left), :finger(:right),
  :escape, :escape, :escape, :button, :leave, :take_back, :restart, :frame, :frame, :frame, :frame,
]

fn Player.turn(self) -> Turn { @counted.last().map(((_, turn)) => turn) else Turn.coast }

// Says whether it's now down.
fn Player.toggle(edit self, source: Str, turn: Turn) -> Bool {
  if @down.has(source) {
    @down.retain(other => other != source)
    @counted.retain(((other, _)) => other != source)
    return false
  }

  @down.push(source)
  @counted.push((source, turn))
  true
}

fn Player.pause(edit self) {
  if @is_in_menu { return }
  @is_in_menu = true
  if @turn() != :coast { @owes_turn = true }
  @counted.retain(((source, _)) => source != "finger")
}

fn Player.act(edit self, tab: BrowserTab, act: Act) {
  match act {
    :key(key, turn) => if @toggle(key, turn) { tab.key_down(key) } else { tab.key_up(key) }
    :finger(turn) => {
      if @is_in_menu and not @down.has("finger") { return }
      if @toggle("finger", turn) {
        tab.finger_down("Turn {turn.name}", 30.0, 30.0)
      } else {
        tab.finger_up()
      }
    }
    :escape | :button => {
      button = if @is_in_menu { css(".menu .primary") } else { "Pause" }
      if act == :escape { tab.press("escape") } else { tab.press_in(button, "enter") }
      if @is_in_menu { @is_in_menu = false } else { @pause() }
    }
    :leave => {
      leave_and_return(tab)
      if @run.stage == :rolling { @pause() }
      @counted.clear()
    }
    :take_back => {
      tab.press("z")
      if not @is_in_menu { @run.take_back() }
    }
    :restart => {
      tab.press("r")
      if @is_in_menu { @counted.clear() }
      @run = topaz.start()
      @is_in_menu = false
      @owes_turn = false
    }
    :frame => {
      wait(frame)
      if not @is_in_menu and not @owes_turn { roll(edit @run, @turn(), frame) }
    }
  }

  if not @is_in_menu and @turn() != :coast { @owes_turn = false }
}

test "however keys, a finger and pauses are mixed, the run gets just the player's turns" {
  set_time_limit(300s)
  var rng = random.new(each(1, 2, 3)), player = Player { run: topaz.start() }, waits = 0
  tab = open_course(topaz, has_touch_screen: true)
  for _ in 0..200 {
    player.act(tab, acts[rng.below(acts.size)])
    expect tab.count(css("dialog.menu")) == if player.is_in_menu { 1 } else { 0 }
    if player.is_in_menu { continue }
    expect stone_place(tab) == shown_place(player.run)
    expect clock(tab) == time_text(player.run.tenths())
    expect held_turn(tab)
      == if player.turn() == :coast { none } else { "Turn {player.turn().name}" }
    expect is_waiting(tab) == player.owes_turn
    if player.owes_turn { waits += 1 }
  }

  expect waits > 0
}
