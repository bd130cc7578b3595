import test_tabs { BrowserTab, TestColor, css, wait }
import ./cavern { Cavern }
import ./caverns { CavernName }
import ./helpers/courses { Course, caverns_with_choice, courses_in }
import ./helpers/layout { all_windows, expect_in_view }
import ./helpers/page {
  begin, clock, hold, open_course, open_game, open_menu, play_to_end, playing, shows_choice,
  shows_finish, sit_out_first_second,
}
import ./helpers/pixels { map_patch }
import ./helpers/routes { crossing_of, fast_route }
import ./vector { Vector }

with test_tabs

// The color at a place in a canvas that's `span` millimeters wide.
fn color_in(tab: BrowserTab, canvas: Str, span: F64, place: Vector) -> TestColor {
  pixel = place.times(tab.bounding_box(css(canvas)).width / span)
  tab.color_at(css(canvas), pixel.x, pixel.y)
}

fn specimen_opacity(tab: BrowserTab, from_hub: Vector) -> Int {
  color_in(tab, "#specimen", 116.0, from_hub.plus(Vector(58.0, 58.0))).a
}

fn is_scarred(tab: BrowserTab, place: Vector) -> Bool {
  color = color_in(tab, "#survey", 7400.0, place)
  color.r > 220 and color.b < 100
}

test "the finish shows the run's figures, its two outlines and its scars, and leads on" {
  set_time_limit(180s)
  run = Course(:first_scratch).after(:right, 20s)
  tab = open_game()
  tab.resize(800, 600)
  hold(tab, "right", 20s)

  expect tab.is_visible("Out into the daylight")
  expect tab.texts(css(".figure")) == [time_text(run.tenths()), "{run.percent_kept()}%", "2"]
  expect tab.texts(css(".goal"))
    == ["Won for 20 seconds or less", "Won for at least 65%", "Try for all 3"]

  stone = run.world.stone
  for corner in [0, 20, 41, 62] {
    (worn, first) =
      (stone.outline(Vector {}, 0.0)[corner], stone.first_outline(Vector {}, 0.0)[corner])
    expect specimen_opacity(tab, worn.times(0.95)) == 255
    expect specimen_opacity(tab, worn.times(1.06)) == 51
    expect specimen_opacity(tab, first.times(0.92)) == 51
    expect specimen_opacity(tab, first.times(1.05)) == 0
  }

  // These are the talc floor, the calcite wall, talc that wasn't rolled on, and the quartz slope.
  expect is_scarred(tab, Vector(1570.0, 784.0)) and is_scarred(tab, Vector(2504.0, 700.0))
  expect not is_scarred(tab, Vector(380.0, 622.0)) and not is_scarred(tab, Vector(4150.0, 902.0))

  sit_out_first_second()
  tab.click("All caverns")
  expect tab.is_visible("First Scratch, 2 stars")
  tab.click("Back to your stone")
  tab.press("enter")
  wait(1s)
  expect tab.texts(css("h1")) == ["Like for Like"] and tab.texts(css("#time")) == ["0:00.0"]
  tab.reload()
  expect tab.is_visible("First Scratch, 2 stars")
}

test "dust in a cavern with a choice changes no record, and the stone can be kept or changed" {
  set_time_limit(300s)
  tab = open_menu(has_touch_screen: true)
  saved = `{"best":{"parting/fluorite":{"tenths":9999,"percent_kept":1,"glowworms":0}}}`
  tab.store(:local, "records", saved)
  begin(tab, Course(:parting, stone: :fluorite))
  tab.resize(200, 200)
  hold(tab, "left", 90s)
  expect tab.is_visible("Ground to dust") and tab.count(css(".earned")) == 0
  expect tab.texts(css("dialog button")) == ["All caverns", "Change stone", "Roll again"]
  expect_whole_result_in_any_window(tab, CavernName.parting.plan())
  tab.click("Change stone")
  expect shows_choice(tab, "The Parting")
  tab.press("escape")
  tab.click("Roll again")
  expect playing(tab) == ["The Parting", "0:00.0", "100%", "4 Fluorite"]
  expect tab.stored(:local, "records") == saved
}

test "Harder Than the Hill leads to The Parting's choice, and Escape goes back to its finish" {
  set_time_limit(300s)
  tab = open_menu()
  play_to_end(tab, Course(:harder_than_the_hill), [(:right, :end)])
  expect tab.texts(css(".figure")) == ["0:40.3", "100%", "2"]
  expect tab.texts(css("dialog button")) == ["All caverns", "Roll again", "Next cavern"]
  sit_out_first_second()
  tab.click("Next cavern")
  expect shows_choice(tab, "The Parting") and tab.is_focused("Fluorite, hardness 4, 0 stars")
  tab.press("escape")
  expect tab.texts(css(".finish .figure")) == ["0:40.3", "100%", "2"]
}

test "The Parting's finish has four buttons, with the whole result in view, and leads on" {
  set_time_limit(300s)
  tab = open_menu(has_touch_screen: true)
  course = Course(:parting, stone: :quartz)
  play_to_end(tab, course, fast_route(course))
  expect tab.texts(css("dialog button"))
    == ["All caverns", "Change stone", "Roll again", "Next cavern"]
  for (width, height) in [(568, 320), (320, 568)] {
    tab.resize(width, height)
    expect_whole_result(tab, CavernName.parting.plan())
  }

  tab.press("enter")
  expect shows_choice(tab, "The Sieve") and tab.is_focused("Calcite, hardness 3, 0 stars")
}

test "a stone that's ground to dust wins nothing, and can be rolled again" {
  set_time_limit(300s)
  tab = open_game()
  tab.press("escape")
  tab.click("The Long Jump, 0 stars")
  tab.resize(200, 200)
  hold(tab, "left", 115s)
  tab.resize(800, 600)
  expect tab.is_visible("Ground to dust") and tab.count(css(".earned")) == 0
  expect tab.texts(css("dialog button")) == ["All caverns", "Roll again"]
  expect tab.stored(:local, "records") is none
  expect_whole_result_in_any_window(tab, CavernName.long_jump.plan())
  tab.press("r")
  expect tab.texts(css("#kept")) == ["100%"] and tab.count(css(".held")) == 0
}

// It's all in view, and the pictures are large enough to read.
fn expect_whole_result(tab: BrowserTab, cavern: Cavern) {
  pictures = tab.bounding_boxes(css("dialog canvas"))
  words = tab.bounding_boxes(css("dialog :is(hgroup > *, figcaption, dt, dd)"))
  stars = tab.bounding_boxes(css(".goal svg"))
  expect pictures.size == 2 and words.size == 13 and stars.size == 3
  expect_in_view(tab, pictures + words + [tab.bounding_box(css("footer"))])
  expect not tab.overflows_horizontally(css("dialog, dialog :is(div, h2, dt, dd, footer, button)"))
  (specimen, survey) = (pictures[0], pictures[1])
  expect specimen.width >= 90.0 and specimen.height.is_near(specimen.width, 1.0)
  expect survey.width >= 160.0
  expect survey.height.is_near(survey.width * F64(cavern.height) / F64(cavern.width), 1.0)
}

test "the finish shows the two outlines on a phone that's held sideways" {
  set_time_limit(180s)
  tab = open_game()
  tab.resize(740, 340)
  hold(tab, "right", 21s)
  expect_whole_result(tab, CavernName.first_scratch.plan())
}

test "the finish shows First Scratch's figures and stars in a short window" {
  set_time_limit(180s)
  tab = open_game()
  (width, height) = each((568, 320), (320, 568), (800, 390), (1280, 500))
  tab.resize(200, 200)
  hold(tab, "right", 19s)
  tab.resize(width, height)
  hold(tab, "right", 2s)
  expect tab.texts(css("#verdict")) == ["Out into the daylight"]
  expect tab.texts(css(".figure")) == ["0:19.3", "68%", "2"]
  expect tab.texts(css(".earned .goal")) == ["Won for 20 seconds or less", "Won for at least 65%"]
  expect tab.texts(css(":not(.earned) > .goal")) == ["Try for all 3"]
  expect tab.texts(css("dialog button")) == ["All caverns", "Roll again", "Next cavern"]
  expect_whole_result(tab, CavernName.first_scratch.plan())
}

fn expect_whole_result_in_any_window(tab: BrowserTab, cavern: Cavern) {
  for (width, height) in all_windows() {
    tab.press("escape")
    tab.resize(width, height)
    tab.press("escape")
    expect_whole_result(tab, cavern)
  }
}

test "every cavern's finish opens with the whole result in view, in any window" {
  set_time_limit(300s)
  (name, has_touch_screen) = each(CavernName.all.map(it => (it, true)) + [(CavernName.mill, false)])
  tab = open_menu(has_touch_screen: has_touch_screen)
  play_to_end(tab, Course(name), fast_route(Course(name)))
  expect tab.is_visible("Out into the daylight")
  expect tab.is_visible("Change stone") == name.has_choice()
  expect tab.is_visible("Next cavern") == (name != CavernName.all.last())
  expect_whole_result_in_any_window(tab, name.plan())
}

test "each stone's quickest route wins its star for time, and the three maps show three roads" {
  set_time_limit(600s)
  name = each(caverns_with_choice())
  (tab, courses) = (open_menu(), courses_in(name))
  crossings = courses.map(crossing_of)
  var maps = List<List<List<TestColor>>>()
  for course in courses {
    play_to_end(tab, course, fast_route(course))
    tab.resize(800, 600)
    sit_out_first_second()
    expect tab.texts(css(".goal"))[0]
      == "Won for {course.start().offer.par_seconds} seconds or less"
    maps.push(crossings.map(place => map_patch(tab, name.plan(), place)))
    tab.click("All caverns")
  }

  // A passage looks the same on the two maps that don't use it, and different on the one that does.
  for road in 0..3 {
    (one, other) = (maps[(road + 1) % 3][road], maps[(road + 2) % 3][road])
    expect one == other and maps[road][road] != one
  }
}

// First Scratch's finish has just opened, on a phone that's held sideways. The finger that held
// "Turn right" has lifted. This also gives a spot on the finish where that button was.
fn open_finish() -> (BrowserTab, (F64, F64)) {
  tab = open_course(Course(:first_scratch), has_touch_screen: true)
  tab.finger_down("Turn right", 30.0, 30.0)
  wait(19s)
  tab.resize(844, 390)
  turn = tab.bounding_box("Turn right")
  while not shows_finish(tab) { wait(10ms) }
  tab.finger_up()
  next = tab.bounding_box("Next cavern")
  (tab, (turn.x + 15.0 - next.x, turn.y + 15.0 - next.y))
}

test "a tap where Turn right was is ignored if it begins in the finish's first second" {
  set_time_limit(180s)
  (tab, (x, y)) = open_finish()
  touches: List<(Duration, Duration)> = if each(true, false) {
    [(150ms, 150ms), (800ms, 800ms)]
  } else {
    [(800ms, 1200ms)]
  }

  var now = 0ms
  for (lands, lifts) in touches + [(1500ms, 1500ms)] {
    wait(lands - now)
    tab.finger_down("Next cavern", x, y)
    wait(lifts - lands)
    tab.finger_up()
    now = lifts
    expect shows_finish(tab) == (lands < 1s)
  }

  expect tab.texts(css("h1")) == ["Like for Like"]
}

test "keys work on the finish at once, and so does a finish that's come back to" {
  set_time_limit(180s)
  (tab, _) = open_finish()
  wait(150ms)
  key = each("r", "enter", "escape")
  tab.press(key)
  if key == "escape" {
    tab.tap("Back to your stone")
    tab.tap("Next cavern")
  }

  expect tab.texts(css("h1")) == [if key == "r" { "First Scratch" } else { "Like for Like" }]
  expect clock(tab) == "0:00.0"
}

test "a finish that's come back to from a choice takes a tap at once" {
  set_time_limit(300s)
  tab = open_course(Course(:harder_than_the_hill), has_touch_screen: true)
  tab.key_down("right")
  wait(40s)
  tab.resize(844, 390)
  while not shows_finish(tab) { wait(10ms) }
  tab.key_up("right")
  wait(100ms)
  tab.press("enter")
  expect shows_choice(tab, "The Parting")
  wait(100ms)
  tab.press("escape")
  expect tab.texts(css(".figure")) == ["0:40.3", "100%", "2"]
  wait(100ms)
  tab.tap("Roll again")
  expect playing(tab) == ["Harder Than the Hill", "0:00.0", "100%", "8 Topaz"]
}

test "in its first second, no press on any part of a finish changes it or moves its focus" {
  set_time_limit(300s)
  tab = open_course(Course(:first_scratch), has_touch_screen: true)

  // The second of these runs ends in dust, and its finish has a first second of its own.
  for (key, seconds) in [("right", 19), ("left", 46)] {
    tab.resize(200, 200)
    tab.key_down(key)
    wait(1s * seconds)
    tab.resize(844, 390)
    while not shows_finish(tab) { wait(10ms) }
    tab.key_up(key)
    (shown, focused) = (tab.screen(), tab.name_of(css(":focus")))
    buttons =
      List.filled_by(tab.count(css("footer button")), i => css("footer :nth-child({i + 1})"))
    for delay in [0ms, 500ms, 450ms] {
      wait(delay)
      for part in buttons + [css("#verdict"), css("#survey")] {
        tab.tap(part)
        tab.click(part)
        expect tab.screen() == shown and tab.is_focused(focused)
      }
    }

    // The mouse goes down in time to be ignored, however long it stays down.
    tab.hover("Roll again")
    tab.pointer_down()
    wait(1s)
    tab.pointer_up()
    expect tab.screen() == shown
    tab.click("Roll again")
    expect clock(tab) == "0:00.0"
  }
}
