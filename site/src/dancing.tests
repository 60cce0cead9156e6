// Docking, the dance and its verdict.
import test_tabs { css, open_blank_tab, open_tab, role, wait }
import ./player {
  all_spent, allowances, choose_entry, dock_and_skip, finding, fly_to_the_fit, gauges, herald,
  make_a_poor_match, make_the_match, press_keys, tap_at, turn_music_off, undock, untouched,
  visitor_stance,
}

with test_tabs

test "realms that are apart or overlap can't be docked, by the button or the key" {
  tab = open_tab("/")
  expect gauges(tab) == ["0 steps", "17 steps"] and tab.is_disabled("Dock and dance")
  tab.press("d")
  fly_to_the_fit(tab)
  tab.press("d")
  expect tab.is_disabled("Dock and dance") and tab.count(css(".dusk")) == 0
}

test "the guests dance the whole seam, and then it's compared with the page's best" {
  tab = open_tab("/")
  make_the_match(tab)
  tab.click("Dock and dance")
  wait(2100ms)
  expect gauges(tab) == ["9 steps", "17 steps"] and tab.count(css(".dancer")) == 9
  expect tab.count(css(".verdict")) == 0 and tab.count(css(".dusk")) == 1

  wait(2s)
  expect gauges(tab) == ["17 steps", "17 steps"] and tab.count(css(".dancer")) == 17
  expect herald(tab) == "Rosalind & Casimir are wed, with a dance of 17 steps."
  expect tab.texts(css(".verdict h3")) == ["A perfect match"]
    and tab.is_visible(role(:img, "3 of 3 rings"))
  expect tab.count(css(".firework")) == 8 and not tab.is_visible("Show the page's best")

  // The couple end on the last edge, to the east of (1, 5).
  expect tab.attribute(css(".ribbon + .dancer"), "transform") == "translate(138.6 150.0)"
}

test "only the longest stretch is danced on" {
  tab = open_tab("/")
  make_a_poor_match(tab)
  expect herald(tab) == "The coasts meet for 3 steps. Dock here, or look for a longer seam."
  dock_and_skip(tab)
  expect gauges(tab) == ["3 steps", "17 steps"] and tab.count(css(".dancer")) == 3
  expect tab.texts(css(".verdict p"))
    == ["Your dance is 14 steps short of the page's best. A second ring takes 14."]
  expect tab.is_visible(role(:img, "1 of 3 rings")) and tab.count(css(".firework")) == 0
}

test "four fifths of the page's best earns two rings, and no fireworks" {
  tab = open_tab("/?wedding=2")
  turn_music_off(tab)
  press_keys(tab, "up ".repeat(5) + "left ".repeat(7) + "s")
  expect finding(tab)
    == "This fit is worth 19 steps. Fernhollow would lose 1 tile, and Thistledown 2 tiles."
  choose_entry(tab, 1)
  dock_and_skip(tab)
  expect tab.texts(css(".verdict h3")) == ["A splendid reel"]
    and tab.is_visible(role(:img, "2 of 3 rings"))
  expect tab.texts(css(".verdict p")) == ["Your dance is 4 steps short of the page's best."]
  expect tab.count(css(".firework")) == 0
}

test "on a device that asks for reduced motion, the dance is over at once" {
  tab = open_blank_tab()
  tab.set_reduced_motion(true)
  tab.visit("/?wedding=1")
  fly_to_the_fit(tab)
  tap_at(tab, 3, 2)
  tap_at(tab, 1, 4)
  tab.click("Dock and dance")
  expect gauges(tab)[0] == "17 steps" and tab.is_visible("A perfect match")
  expect not tab.is_visible("Skip to the end")
}

test "docked realms can't be moved" {
  tab = open_tab("/")
  make_the_match(tab)
  press_keys(tab, "d left e d")
  expect visitor_stance(tab) == (4, 2, 0.0)
}

test "the page's best can be shown, and the player's own comes back afterward" {
  tab = open_tab("/")
  make_a_poor_match(tab)
  dock_and_skip(tab)
  tab.click("Show the page's best")
  wait(5s)
  expect herald(tab) == "This is the best docking that the page found, with 17 steps."
  expect visitor_stance(tab) == (4, 2, 0.0) and tab.count(css(".dancer")) == 17
  expect allowances(tab) == all_spent
  expect gauges(tab) == ["3 steps", "17 steps"] and tab.count(css(".firework")) == 0

  tab.click("Undock and try again")
  expect visitor_stance(tab) == (5, 2, 0.0) and tab.count(css(".dancer")) == 0
  expect allowances(tab) == untouched
}

test "a dance that's broken off starts afresh the next time" {
  tab = open_tab("/")
  make_the_match(tab)
  tab.press("d")
  wait(2s)
  undock(tab)
  tab.press("d")
  expect gauges(tab) == ["0 steps", "17 steps"]
}
