// Opens the page, plays on it and reads it back.
import test_tabs { BrowserTab, css, open_blank_tab, wait }
import ../vector { Vector }
import ./courses { Course, frame, roll }
import ./routes { Leg, has_reached }

// The page as it loads. Frames are slow to draw without a GPU, and the game is the same with fewer
// of them. A touch screen's buttons are taller.
pub fn open_menu(has_touch_screen: Bool = false) -> BrowserTab {
  tab = open_blank_tab()
  if has_touch_screen { tab.add_touch_screen() }
  tab.visit("/")
  tab.set_frame_rate(1000 / frame.ms())
  tab
}

// The run that the page begins with, in the tab's usual window.
pub fn open_game() -> BrowserTab {
  tab = open_menu()
  tab.click("Play First Scratch")
  tab
}

// A new run, in a window that's small enough to draw quickly.
pub fn open_course(course: Course, has_touch_screen: Bool = false) -> BrowserTab {
  tab = open_menu(has_touch_screen: has_touch_screen)
  begin(tab, course)
  tab.resize(320, 320)
  tab
}

pub fn pick(tab: BrowserTab, title: Str) { tab.click(css(".menu b", text: title)) }
pub fn choose(tab: BrowserTab, stone: Str) { tab.click(css(".choice b", text: stone)) }

// Starts a run from the menu.
pub fn begin(tab: BrowserTab, course: Course) {
  pick(tab, course.name.plan().title)
  if course.name.has_choice() { choose(tab, course.stone.title) }
}

pub fn hold(tab: BrowserTab, key: Str, time: Duration) {
  tab.key_down(key)
  wait(time)
  tab.key_up(key)
}

// Plays a route on the page. The same run, with no page, says how long to hold each key.
pub fn play_to_end(tab: BrowserTab, course: Course, route: [Leg]) {
  var run = course.start()
  begin(tab, course)
  tab.resize(200, 200)
  for (turn, goal) in route {
    var frames = 0
    while not run.is_over() and not has_reached(run, goal) {
      roll(edit run, turn, frame)
      frames += 1
    }

    if turn == :coast { wait(frame * frames) } else { hold(tab, turn.name, frame * frames) }
  }
}

// Until this is over, a finish that has just opened ignores every tap and click.
pub fn sit_out_first_second() { wait(1s) }

pub fn shows_menu(tab: BrowserTab) -> Bool { tab.count(css("dialog.menu")) == 1 }

pub fn shows_finish(tab: BrowserTab) -> Bool { tab.count(css("dialog.finish")) == 1 }

pub fn shows_choice(tab: BrowserTab, title: Str) -> Bool {
  tab.count(css("dialog")) == 1 and tab.texts(css(".choice hgroup p")) == [title]
}

pub fn is_waiting(tab: BrowserTab) -> Bool { tab.is_visible("Turn to go on.") }

pub fn gauges(tab: BrowserTab) -> List<Text> { tab.texts(css(".gauges dd")) }

pub fn clock(tab: BrowserTab) -> Text { gauges(tab)[0] }

// The cavern, the clock, what's left of the stone, and the mineral that's its match.
pub fn playing(tab: BrowserTab) -> List<Text> {
  expect tab.count(css("dialog")) == 0
  effects = tab.texts(css(".scale small"))
  stone = effects.find("your match") else panic("the scale has the stone's own mineral")
  tab.texts(css("h1, #time, #kept")) + [tab.texts(css(".scale b"))[stone]]
}

// Where the small map shows the stone, to the nearest millimeter.
pub fn stone_place(tab: BrowserTab) -> Vector {
  place = ["cx", "cy"].filter_map(name => tab.attribute(css(".here"), name)?.to_float())
  Vector(place[0], place[1])
}

// The label of the turning button that's lit.
pub fn held_turn(tab: BrowserTab) -> Text? {
  if tab.count(css(".held")) == 0 { none } else { tab.name_of(css(".held")) }
}
