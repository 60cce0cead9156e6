// The hints, and their hearts.
import json
import test_tabs { BrowserTab, css, open_tab, wait }
import ./player {
  draw_fewer_frames, ends_of, fly_to_the_fit, numbers_of, open_wedding_2_from_the_album, press_keys,
  visitor_stance,
}
import ./rules/matchmaker { best_docking }
import ./rules/moves { Moves }
import ./rules/wedding { Wedding }

with test_tabs

test "hints trace one coast, then both, and then go away" {
  tab = open_tab("/")
  tab.click("Ask for a hint")
  expect tab.count(css(".trace")) == 1
  expect ends_of(tab, ".home .dots") == ("121.2 -10.0", "138.6 160.0")
  expect tab.texts(css(".hint"))[0].ends_with("dotted line on Applemere.")
  tab.click("Another hint")
  expect tab.count(css(".trace")) == 2
  tab.click("Hide the hints")
  expect tab.count(css(".trace")) == 0 and tab.count(css(".hint")) == 0
}

fn hearts_meet(tab: BrowserTab) -> Bool {
  wait(2s)
  tab.bounding_box(css(".home .heart")).overlaps(tab.bounding_box(css(".visitor .heart")))
}

test "the hearts meet when the realms fit" {
  tab = open_tab("/")
  press_keys(tab, "h h")
  expect not hearts_meet(tab)
  fly_to_the_fit(tab)
  expect hearts_meet(tab)
}

// The first wedding fits unturned, and the second only after five sixths of a turn.
test "the hearts meet, both upright, in a fit that has to be turned" {
  tab = open_tab("/?wedding=2")
  press_keys(tab, "h h")
  expect not hearts_meet(tab)
  wedding = Wedding(2)
  best = best_docking(wedding.home, wedding.visitor).courtship
  expect best.pose.turn == 5
  tab.store(:local, "wedding-islands.draft.2", json.encode(Moves.of(best)))
  tab.reload()
  press_keys(tab, "h h")
  expect hearts_meet(tab) and visitor_stance(tab).2 == 300.0
  expect numbers_of(tab, ".visitor .heart", "transform")[2] == -300.0
  expect numbers_of(tab, ".home .heart", "transform")[2] == 0.0
}

test "on a phone, the hearts are 16 pixels wide, however the visitor is turned or far it flies" {
  set_time_limit(120s)
  tab = open_tab("/?wedding=12")
  draw_fewer_frames(tab)
  press_keys(tab, "h h")
  tab.resize(390, 800)
  for keys in ["", "e", "e", "e", "e", "e", "right right right right right right right right"] {
    press_keys(tab, keys)
    wait(2s)
    widths = tab.bounding_boxes(css(".heart")).map(box => box.width)
    expect widths.size == 2 and widths.all(width => 16.0 <= width <= 32.0)
  }
}

test "a hint doesn't spoil the next wedding" {
  tab = open_tab("/")
  tab.click("Ask for a hint")
  open_wedding_2_from_the_album(tab)
  expect tab.count(css(".trace")) == 0
}
