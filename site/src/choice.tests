import test_tabs { BrowserTab, css, role, wait }
import ./helpers/courses { Course, caverns_with_choice }
import ./helpers/layout { all_windows, expect_in_view }
import ./helpers/page { choose, hold, open_game, open_menu, pick, playing, shows_choice }
import ./helpers/pixels { color_near }
import ./vector { Vector }

with test_tabs

fn focused_stone(tab: BrowserTab) -> Text { tab.texts(css(".choice :focus b")).join(", ") }

test "picking a cavern with a choice shows its stones, softest first, and any other starts at once" {
  tab = open_menu()
  tab.click("The Parting, 0 of 9 stars")
  expect shows_choice(tab, "The Parting") and tab.is_visible(role(:img, "A map of The Parting"))
  expect tab.texts(css(".choice li"))
    == ["Fluorite Hardness 4", "Quartz Hardness 7", "Topaz Hardness 8"]
  expect tab.count(css(".star")) == 9 and tab.count(css(".won")) == 0
  expect tab.is_focused("Fluorite, hardness 4, 0 stars")

  // Fluorite is purple, quartz is blue and topaz is red.
  colors = ["fluorite", "quartz", "topaz"].map(stone => {
    picture = css(".choice .mineral-{stone} > canvas")
    middle = tab.bounding_box(picture).width / 2.0
    tab.color_at(picture, middle * 1.3, middle * 1.3)
  })

  expect colors[0].b > colors[0].r > colors[0].g
  expect colors[1].b > colors[1].g > colors[1].r
  expect colors[2].r > colors[2].b > colors[2].g

  tab.click("Back")
  tab.click("First Scratch, 0 stars")
  expect playing(tab) == ["First Scratch", "0:00.0", "100%", "4 Fluorite"]
}

// The top of The Parting's calcite floor, which its stones carve as they set off.
fn first_floor(tab: BrowserTab) -> List<(Int, Int, Int)> {
  List
    .filled_by(40, i => color_near(tab, Vector(60.0 + 7.0 * F64(i), 59.0)))
    .map(color => (color.r, color.g, color.b))
}

fn expect_fresh_outline(tab: BrowserTab) {
  for tip in Course(:parting)
      .start().world.stone
      .outline(Vector {}, 0.0)
      .filter(it => it.y < 30.0) {
    (inside, outside) = (color_near(tab, tip.times(0.85)), color_near(tab, tip.times(1.15)))
    expect max(inside.r, inside.b) > 120 and max(outside.r, outside.b) < 120
  }
}

test "R keeps the chosen stone, the choice remembers it, and another starts in the same hill" {
  set_time_limit(180s)
  tab = open_menu()
  tab.resize(720, 720)
  pick(tab, "The Parting")
  choose(tab, "Quartz")
  expect playing(tab) == ["The Parting", "0:00.0", "100%", "7 Quartz"]
  expect tab.texts(css(".scale small"))
    == ["you carve it", "you carve it", "you carve it", "your match", "grinds you"]
  expect tab.has_text(role(:status), "You're quartz.")
  expect_fresh_outline(tab)
  unscarred = first_floor(tab)

  hold(tab, "right", 5s)
  tab.press("r")
  wait(1s)
  expect playing(tab) == ["The Parting", "0:00.0", "100%", "7 Quartz"]

  hold(tab, "right", 2s)
  tab.press("escape")
  pick(tab, "The Parting")
  expect focused_stone(tab) == "Quartz"
  choose(tab, "Topaz")
  wait(1s)
  expect playing(tab) == ["The Parting", "0:00.0", "100%", "8 Topaz"]
  expect tab.texts(css(".scale small"))
    == ["you carve it", "you carve it", "you carve it", "you carve it", "your match"]
  expect tab.has_text(role(:status), "You're topaz.")
  expect tab.attribute(css(".here"), "cx") == "2000" and tab.attribute(css(".here"), "cy") == "556"
  expect_fresh_outline(tab)
  expect first_floor(tab) == unscarred

  tab.press("escape")
  pick(tab, "The Sieve")
  expect focused_stone(tab) == "Calcite"
  tab.reload()
  pick(tab, "The Parting")
  expect focused_stone(tab) == "Fluorite"
}

test "a paused run is kept until a stone is chosen" {
  set_time_limit(180s)
  tab = open_game()
  tab.resize(568, 320)
  hold(tab, "right", 5s)
  tab.press("escape")
  pick(tab, "The Sieve")
  hold(tab, "right", 1s)
  tab.hide()
  tab.show()
  expect shows_choice(tab, "The Sieve")
  match each("escape", "back", "choose", "r") {
    "choose" => {
      choose(tab, "Calcite")
      expect playing(tab) == ["The Sieve", "0:00.0", "100%", "3 Calcite"]
    }
    "r" => {
      tab.press("r")
      expect playing(tab) == ["First Scratch", "0:00.0", "100%", "4 Fluorite"]
    }
    how => {
      if how == "back" { tab.click("Back") } else { tab.press("escape") }
      tab.click("Keep rolling")
      expect playing(tab) == ["First Scratch", "0:05.0", "100%", "4 Fluorite"]
    }
  }
}

test "a stone can be chosen by keyboard, but not by the press that opened the choice" {
  tab = open_menu()
  tab.focus("The Parting, 0 of 9 stars")
  tab.key_down("enter")
  tab.key_repeat("enter")
  tab.key_up("enter")
  expect focused_stone(tab) == "Fluorite"
  tab.press("tab")
  tab.press(each("enter", "space"))
  expect playing(tab) == ["The Parting", "0:00.0", "100%", "7 Quartz"]
}

test "a stone can be chosen by touch" {
  tab = open_menu(has_touch_screen: true)
  tab.resize(320, 568)
  tab.tap("The Parting, 0 of 9 stars")
  tab.tap("Topaz, hardness 8, 0 stars")
  expect playing(tab) == ["The Parting", "0:00.0", "100%", "8 Topaz"]
}

test "every choice is all in view, in any window that the finish fits" {
  set_time_limit(300s)
  (name, has_records) = (each(caverns_with_choice()), each(true, false))
  cavern = name.plan()
  tab = open_menu(has_touch_screen: has_records)
  if has_records {
    slow = `{"tenths":7265,"percent_kept":100,"glowworms":3}`
    entries = cavern.offers.map(offer => "\"{name.name}/{offer.stone.name}\":{slow}")
    tab.store(:local, "records", `{"best":{` + entries.join(",") + "}}")
  }

  pick(tab, cavern.title)
  expect tab.texts(css(".best"))
    == List.filled(if has_records { 3 } else { 0 }, "12:06.5 · 100% kept")
  for (width, height) in all_windows() {
    tab.resize(width, height)
    parts = tab.bounding_boxes(css(".choice :is(.map, hgroup > *, header button, li button > *)"))
    expect parts.size == if has_records { 19 } else { 16 }
    expect_in_view(tab, parts)
    expect_in_view(tab, tab.bounding_boxes(css(".choice :is(.map, header, li button)")))
    expect not tab.overflows_horizontally(css("dialog, dialog :is(header, h2, ol, button)"))
    map = tab.bounding_box(css(".map"))
    expect map.width >= 240.0
    expect map.height.is_near(map.width * F64(cavern.height) / F64(cavern.width), 1.0)
  }
}
