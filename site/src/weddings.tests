// Going from one wedding to another, and their addresses.
import test_tabs { css, open_tab }
import ./player {
  allowances, choose_entry, dock_and_skip, gauges, make_a_poor_match, make_the_match, press_keys,
  turn_music_off,
}

with test_tabs

test "the next wedding starts afresh, and Back returns to the one before" {
  tab = open_tab("/")
  expect tab.address() == "/?wedding=1"
  make_the_match(tab)
  dock_and_skip(tab)
  tab.click("Next wedding")
  expect tab.address() == "/?wedding=2" and tab.texts(css("h2")) == ["Tobias & Noor"]
  expect allowances(tab) == ["Can spare 2 of 2 tiles", "Can spare 2 of 2 tiles"]
  expect gauges(tab) == ["0 steps", "23 steps"] and tab.count(css(".dancer")) == 0
  expect tab.is_disabled("Undo") and not tab.is_visible("Back to my best, of 17 steps")

  tab.back()
  expect gauges(tab) == ["0 steps", "17 steps"] and tab.is_visible("Back to my best, of 17 steps")
}

test "the last wedding offers no next one" {
  tab = open_tab("/?wedding=1200")
  turn_music_off(tab)
  press_keys(tab, "e e up up " + "left ".repeat(7) + "s")
  choose_entry(tab, 1)
  dock_and_skip(tab)
  expect gauges(tab) == ["34 steps", "34 steps"]
  expect tab.is_visible("Undock and try again") and not tab.is_visible("Next wedding")
}

test "an address that names no wedding opens the first that hasn't been danced" {
  tab = open_tab("/")
  make_a_poor_match(tab)
  tab.click("Dock and dance")
  tab.visit(each("/", "/?wedding=0", "/?wedding=1201", "/?wedding=cake"))
  expect tab.address() == "/?wedding=2" and tab.texts(css("h2")) == ["Tobias & Noor"]
}
