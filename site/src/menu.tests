import test_tabs { css, open_blank_tab, wait }
import ./helpers/layout { expect_in_view }
import ./helpers/page { hold, open_game }

with test_tabs

test "the menu shows each cavern's record, and any cavern can be chosen" {
  tab = open_blank_tab()
  at_par = `"first_scratch":{"tenths":200,"percent_kept":65,"glowworms":3}`
  just_short = `"mill":{"tenths":261,"percent_kept":57,"glowworms":2}`
  tab.store(:local, "records", `{"best":{` + at_par + "," + just_short + "}}")
  tab.visit("/")
  expect tab.texts(css(".record")) == [
    "0:20.0 · 65% kept", "Roll a calcite", "Roll a fluorite", "Roll a quartz", "0:26.1 · 57% kept",
    "Roll a topaz", "Choose a stone 0 of 9", "Choose a stone 0 of 9", "Choose a stone 0 of 9",
  ]
  expect tab.is_visible("First Scratch, 3 stars") and tab.count(css(".won")) == 3
  tab.click("The Mill, 0 stars")
  expect tab.texts(css("h1")) == ["The Mill"] and tab.count(css("dialog")) == 0
  expect tab.texts(css(".scale .mineral-quartz small")) == ["your match"]
  expect tab.attribute(css(".here"), "cx") == "750" and tab.attribute(css(".here"), "cy") == "600"
}

test "at 1280 by 720 all nine caverns are in view, with or without records" {
  tab = open_blank_tab()
  if each(false, true) {
    entries = CavernName.all.map(
      name => "\"{name.name}\":" + `{"tenths":7265,"percent_kept":100,"glowworms":3}`
    )
    tab.store(:local, "records", `{"best":{` + entries.join(",") + "}}")
  }

  tab.resize(1280, 720)
  tab.visit("/")
  wait(1s)
  expect tab.texts(css("li b")) == [
    "First Scratch", "Like for Like", "The Long Jump", "The Overhang", "The Mill",
    "Harder Than the Hill", "The Parting", "The Sieve", "The Assay",
  ]
  expect tab.texts(css(".total")) == ["0 of 9", "0 of 9", "0 of 9"]
  expect tab.texts(css(".keys span"))
    == ["←→ turn", "Z take back", "R start over", "M mute", "Esc pause"]
  expect_in_view(tab, tab.bounding_boxes(css(".menu :is(h2, p, button)")))
  expect not tab.overflows_horizontally(css(".menu, .menu :is(button, .record)"))
}

test "a card with a choice adds up its own stones' stars, each by that stone's goals" {
  tab = open_blank_tab()
  same = `{"tenths":300,"percent_kept":60,"glowworms":3}`
  keys = ["parting/fluorite", "parting/topaz", "parting", "mill/quartz"]
  tab.store(:local, "records", `{"best":{` + keys.map(key => "\"{key}\":{same}").join(",") + "}}")
  tab.visit("/")

  // Fluorite is too slow, and topaz is too small.
  expect tab.is_visible("The Parting, 4 of 9 stars") and tab.texts(css(".total"))[0] == "4 of 9"
  expect tab.is_visible("The Mill, 0 stars")
}

test "records that can't be read are left out" {
  tab = open_blank_tab()
  tab.store(:local, "records", `{"best":{"mill":{"tenths":-5,"percent_kept":900,"glowworms":3}}}`)
  tab.visit("/")
  expect tab.is_visible("The Mill, 0 stars")
}

test "R starts over from the menu that lists it" {
  tab = open_game()
  hold(tab, "right", 1s)
  tab.press("escape")
  tab.press("r")
  expect tab.texts(css("#time")) == ["0:00.0"]
}
