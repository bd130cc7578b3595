import test_tabs { BrowserTab, css }
import ./helpers/courses { Course }
import ./helpers/page {
  hold, open_game, open_menu, pick, play_to_end, playing, sit_out_first_second,
}
import ./helpers/routes { fast_route, scenic_route }

with test_tabs

// The stars and the best figures that a cavern's choice shows for each stone.
fn standings(tab: BrowserTab, cavern: CavernName) -> List<(Int, Text)> {
  pick(tab, cavern.plan().title)
  shown = cavern.plan().offers.map(offer => {
    card = ".choice .mineral-{offer.stone.name}"
    (tab.count(css("{card} .won")), tab.texts(css("{card} .best")).join(""))
  })

  tab.press("escape")
  shown
}

fn expect_old_record(tab: BrowserTab) {
  expect tab.is_visible("First Scratch, 2 stars")
  expect tab.texts(css(".record"))[0] == "0:19.3 · 68% kept"
}

test "each stone wins its own stars, beside a record from before there was a choice" {
  set_time_limit(600s)
  tab = open_menu()
  tab.store(
    :local,
    "records",
    `{"best":{"first_scratch":{"tenths":193,"percent_kept":68,"glowworms":2}}}`,
  )
  tab.reload()
  expect_old_record(tab)

  fluorite = Course(:parting, stone: :fluorite)
  play_to_end(tab, fluorite, fast_route(fluorite))
  quick = tab.texts(css(".figure"))
  sit_out_first_second()
  tab.click("All caverns")
  expect tab.is_visible("The Parting, 2 of 9 stars")
  play_to_end(tab, fluorite, scenic_route(fluorite))
  sit_out_first_second()
  tab.click("All caverns")
  won = standings(tab, :parting)
  expect won == [(3, "{quick[0]} · {quick[1]} kept"), (0, ""), (0, "")]

  // This topaz dawdles at the start.
  topaz = Course(:parting, stone: :topaz)
  play_to_end(tab, topaz, [(:right, :clock(1)), (:coast, :clock(7))] + fast_route(topaz))
  expect tab.texts(css(".goal"))
    == ["Try for 32 seconds or less", "Won for at least 100%", "Try for all 3"]
  time = tab.texts(css(".figure"))[0]
  sit_out_first_second()
  tab.click("Change stone")
  expect tab.is_focused("Topaz, hardness 8, 1 star")
  tab.click("Back")
  tab.click("Roll again")
  expect playing(tab) == ["The Parting", "0:00.0", "100%", "8 Topaz"]
  tab.press("escape")

  for _ in 0..2 {
    expect standings(tab, :parting) == [won[0], (0, ""), (1, "{time} · 100% kept")]
    expect tab.is_visible("The Parting, 4 of 9 stars") and tab.texts(css(".total"))[0] == "4 of 9"
    for other in CavernName.all.filter(name => name.has_choice() and name != :parting) {
      expect standings(tab, other) == [(0, ""), (0, ""), (0, "")]
    }

    expect_old_record(tab)
    tab.reload()
  }
}

test "a finish keeps the best of each figure, even from a tab that has only just saved" {
  set_time_limit(180s)
  tab = open_game()
  tab.resize(200, 200)
  quicker = `"first_scratch":{"tenths":100,"percent_kept":99,"glowworms":`
  elsewhere = `"mill":{"tenths":261,"percent_kept":57,"glowworms":3}`
  tab.store(:local, "records", `{"best":{` + quicker + "0}," + elsewhere + "}}", is_heard: false)
  hold(tab, "right", 21s)
  expect tab.stored(:local, "records") == `{"best":{` + quicker + "2}," + elsewhere + "}}"
}
