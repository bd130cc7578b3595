import test_tabs { BrowserTab, TestColor, css, wait }
import ./app { hold, open_game }
import ./caverns { CavernName }
import ./run { Run }
import ./vector { Vector }

with test_tabs

// The color at a place in a canvas that's `span` millimeters wide.
fn color_in(tab: BrowserTab, canvas: Str, span: F64, place: Vector) -> TestColor {
  pixel = place.times(tab.bounding_box(css(canvas)).width / span)
  tab.color_at(css(canvas), pixel.x, pixel.y)
}

fn specimen_opacity(tab: BrowserTab, from_hub: Vector) -> Int {
  color_in(tab, "#specimen", 116.0, from_hub.plus(Vector(58.0, 58.0))).a
}

fn is_scarred(tab: BrowserTab, place: Vector) -> Bool {
  color = color_in(tab, "#survey", 7400.0, place)
  color.r > 220 and color.b < 100
}

test "the finish shows the run's figures, its two outlines and its scars, and leads on" {
  set_time_limit(180s)
  var run = Run(CavernName.first_scratch.plan())
  while not run.is_over() { _ = run.step(:right) }
  tab = open_game()
  tab.resize(800, 600)
  hold(tab, "right", 20s)

  expect tab.is_visible("Out into the daylight")
  expect tab.texts(css(".figure")) == [time_text(run.tenths()), "{run.percent_kept()}%", "2"]
  expect tab.texts(css(".goal"))
    == ["Won for 20 seconds or less", "Won for at least 65%", "Try for all 3"]

  stone = run.world.stone
  for corner in [0, 20, 41, 62] {
    (worn, first) =
      (stone.outline(Vector {}, 0.0)[corner], stone.first_outline(Vector {}, 0.0)[corner])
    expect specimen_opacity(tab, worn.times(0.95)) == 255
    expect specimen_opacity(tab, worn.times(1.06)) == 51
    expect specimen_opacity(tab, first.times(0.92)) == 51
    expect specimen_opacity(tab, first.times(1.05)) == 0
  }

  // These are the talc floor, the calcite wall, talc that wasn't rolled on, and the quartz slope.
  expect is_scarred(tab, Vector(1570.0, 784.0)) and is_scarred(tab, Vector(2504.0, 700.0))
  expect not is_scarred(tab, Vector(380.0, 622.0)) and not is_scarred(tab, Vector(4150.0, 902.0))

  tab.click("All caverns")
  expect tab.is_visible("First Scratch, 2 stars")
  tab.click("Back to your stone")
  tab.press("enter")
  wait(1s)
  expect tab.texts(css("h1")) == ["Like for Like"] and tab.texts(css("#time")) == ["0:00.0"]
  tab.reload()
  expect tab.is_visible("First Scratch, 2 stars")
}

test "a stone that's ground to dust wins nothing, and can be rolled again" {
  set_time_limit(180s)
  tab = open_game()
  tab.press("escape")
  tab.click("The Long Jump, 0 stars")
  tab.resize(200, 200)
  hold(tab, "left", 115s)
  tab.resize(800, 600)
  expect tab.is_visible("Ground to dust") and tab.count(css(".earned")) == 0
  expect tab.texts(css("dialog button")) == ["All caverns", "Roll again"]
  expect tab.stored(:local, "records") is none
  tab.press("r")
  expect tab.texts(css("#kept")) == ["100%"] and tab.count(css(".held")) == 0
}

// All of it is in the window and in the dialog, and it isn't behind the buttons.
fn is_in_view(tab: BrowserTab, selector: Str) -> Bool {
  box = tab.bounding_box(css(selector))
  is_covered = selector != "footer" and box.overlaps(tab.bounding_box(css("footer")))
  not is_covered and tab.bounding_boxes(css("main, dialog")).all(frame => {
    frame.x <= box.x <= frame.x + frame.width - box.width
      and frame.y <= box.y <= frame.y + frame.height - box.height
  })
}

test "the finish shows the two outlines on a phone that's held sideways" {
  set_time_limit(180s)
  tab = open_game()
  tab.resize(740, 340)
  hold(tab, "right", 21s)
  expect is_in_view(tab, "#specimen")
}

test "the finish shows First Scratch's figures and stars in a short window" {
  set_time_limit(180s)
  tab = open_game()
  (width, height) = each((568, 320), (320, 568), (800, 390), (1280, 500))
  tab.resize(200, 200)
  hold(tab, "right", 19s)
  tab.resize(width, height)
  hold(tab, "right", 2s)
  expect tab.texts(css("#verdict")) == ["Out into the daylight"]
  expect tab.texts(css(".figure")) == ["0:19.3", "68%", "2"]
  expect tab.texts(css(".earned .goal")) == ["Won for 20 seconds or less", "Won for at least 65%"]
  expect tab.texts(css(":not(.earned) > .goal")) == ["Try for all 3"]
  expect tab.texts(css("dialog button")) == ["All caverns", "Roll again", "Next cavern"]
  expect is_in_view(tab, ".awards")
}

// Each key is held until the stone has dropped to a depth, or is out. These are the widest cavern
// and the tallest.
const descents: List<(Text, List<(Text, Int)>)> = [
  ("First Scratch", [("right", 2200)]),
  ("The Mill", [("right", 1700), ("left", 2500), ("right", 3500)]),
]

fn is_above(tab: BrowserTab, depth: Int) -> Bool {
  tab.count(css(".here")) == 1
    and tab.attribute(css(".here"), "cy")?.to_int() is some(y)
    and y < depth
}

test "the finish opens with its verdict, pictures and buttons in view, in any window" {
  set_time_limit(180s)
  (title, legs) = each(descents)
  tab = open_game()
  tab.press("escape")
  tab.click("{title}, 0 stars")
  tab.resize(200, 200)
  for (key, depth) in legs {
    tab.key_down(key)
    while is_above(tab, depth) { wait(100ms) }
    tab.key_up(key)
  }

  for (long, short) in [(568, 320), (640, 360), (844, 390), (800, 600), (1280, 500), (1920, 1080)] {
    for (width, height) in [(long, short), (short, long)] {
      tab.press("escape")
      tab.resize(width, height)
      tab.press("escape")
      for part in ["#verdict", "#specimen", "#survey", "footer"] { expect is_in_view(tab, part) }
    }
  }
}

test "a finish keeps the best of each figure, even from a tab that has only just saved" {
  set_time_limit(180s)
  tab = open_game()
  tab.resize(200, 200)
  quicker = `"first_scratch":{"tenths":100,"percent_kept":99,"glowworms":`
  elsewhere = `"mill":{"tenths":261,"percent_kept":57,"glowworms":3}`
  tab.store(:local, "records", `{"best":{` + quicker + "0}," + elsewhere + "}}", is_heard: false)
  hold(tab, "right", 21s)
  expect tab.stored(:local, "records") == `{"best":{` + quicker + "2}," + elsewhere + "}}"
}
