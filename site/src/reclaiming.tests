// The land that comes back at docking.
import test_tabs { BrowserTab, css, open_tab, role }
import ./player {
  album_key, all_spent, allowances, choose_entry, dock_and_skip, dock_and_undock, gauges, herald,
  make_the_match, point_at, press_keys, spots, tap_at, undock, untouched, visitor_stance, worths,
}

with test_tabs

// What the page says of the land that came back.
fn returns(tab: BrowserTab) -> List<Text> { tab.texts(css(".herald strong")) }

// At the first wedding, breaks a stretch of 10 steps with a cut that's for nothing.
fn make_a_stray_cut(tab: BrowserTab) {
  press_keys(tab, "e e e" + " up".repeat(5) + " left".repeat(6))
  expect gauges(tab)[0] == "10 steps"
  tap_at(tab, 3, 0)
  expect gauges(tab)[0] == "3 steps"
}

test "a stray cut comes back at docking, stays back, and is one step to undo" {
  tab = open_tab("/")
  make_a_stray_cut(tab)
  dock_and_skip(tab)
  expect herald(tab)
    == "Applemere gets 1 tile back. Rosalind & Casimir are wed, with a dance of 10 steps."
  expect allowances(tab) == untouched
  expect gauges(tab)[0] == "10 steps" and tab.count(css(".dancer")) == 10

  tab.click("Undock and try again")
  expect gauges(tab)[0] == "10 steps" and returns(tab) == [] and spots(tab) == []
  tab.click("Undo")
  expect gauges(tab)[0] == "3 steps" and spots(tab) == ["Given up by Applemere, column 3, row 0"]
}

test "both families get their land back by the key, and one Undo brings back both cuts" {
  tab = open_tab("/")
  make_the_match(tab)
  expect gauges(tab)[0] == "17 steps"
  tab.press("right")
  expect gauges(tab)[0] == "1 step"
  tab.press("d")
  expect returns(tab) == ["Applemere gets 1 tile back. Heatherhigh gets 1 tile back."]
  tab.click("Skip to the end")
  expect gauges(tab)[0] == "3 steps" and visitor_stance(tab) == (5, 2, 0.0)

  tab.click("Undock and try again")
  tab.click("Undo")
  expect spots(tab)
    == ["Given up by Heatherhigh, column 4, row 2", "Given up by Applemere, column 1, row 4"]
  expect visitor_stance(tab) == (5, 2, 0.0)
}

test "docking in the middle of a drag leaves the drag and the land's return as a step each" {
  tab = open_tab("/")
  make_the_match(tab)
  point_at(tab, 4, 2)
  tab.pointer_down()
  point_at(tab, 5, 2)
  tab.press("d")
  tab.pointer_up()
  undock(tab)
  tab.press("ctrl+z")
  expect visitor_stance(tab) == (5, 2, 0.0) and gauges(tab)[0] == "1 step"
  tab.press("ctrl+z")
  expect visitor_stance(tab) == (4, 2, 0.0) and gauges(tab)[0] == "17 steps"
}

// Sets up the second wedding's best docking, from a survey.
fn choose_the_best(tab: BrowserTab) {
  press_keys(tab, "e e" + " up".repeat(4) + " left".repeat(10) + " s")
  expect worths(tab) == [23.0]
  choose_entry(tab, 1)
}

test "useful cuts stay, and the rings and the album go by the land that came back" {
  set_time_limit(2m)
  tab = open_tab("/?wedding=2")
  choose_the_best(tab)
  tap_at(tab, 1, -4)
  expect gauges(tab)[0] == "13 steps"
  dock_and_skip(tab)
  expect returns(tab) == ["Thistledown gets 1 tile back."]
  expect gauges(tab)[0] == "23 steps" and tab.is_visible(role(:img, "3 of 3 rings"))
  expect allowances(tab) == ["Can spare 0 of 2 tiles", "Can spare 2 of 2 tiles"]

  tab.reload()
  tab.click("Album")
  expect tab.texts(css(".result"))[1] == "23 of 23 steps"
  tab.click("Close")
  tab.click("Back to my best, of 23 steps")
  expect spots(tab)
    == ["Given up by Fernhollow, column 0, row -3", "Given up by Fernhollow, column 0, row -2"]
}

test "land that fell comes back with its cut" {
  tab = open_tab("/?wedding=2")
  choose_the_best(tab)
  tap_at(tab, -3, -2)
  expect gauges(tab)[0] == "20 steps"
    and tab.is_visible("Given up by Thistledown, column -4, row -1")
  dock_and_skip(tab)
  expect returns(tab) == ["Thistledown gets 2 tiles back."] and gauges(tab)[0] == "23 steps"
}

test "a place that both families have lost goes back to the one that makes the longer dance" {
  tab = open_tab("/?wedding=1")
  tap_at(tab, 1, 5)
  tap_at(tab, 6, 2)
  press_keys(tab, "down down down left left left")
  expect tab.count(css(".scar.home")) == 1 and tab.count(css(".scar.visitor")) == 1
  expect spots(tab) == ["Given up by Applemere, column 1, row 5"] and gauges(tab)[0] == "2 steps"
  dock_and_skip(tab)
  expect returns(tab) == ["Applemere gets 1 tile back."] and gauges(tab)[0] == "5 steps"
  expect allowances(tab) == ["Can spare 1 of 1 tile", "Can spare 0 of 1 tile"]
}

test "if nothing comes back, nothing is said, and there's no step to undo" {
  tab = open_tab("/")
  press_keys(tab, "down down down left left left")
  tap_at(tab, 1, 5)
  expect gauges(tab)[0] == "4 steps"
  dock_and_skip(tab)
  expect herald(tab) == "Rosalind & Casimir are wed, with a dance of 4 steps."
  tab.click("Undock and try again")
  tab.click("Undo")
  expect spots(tab) == ["Overlap, column 1, row 5"]
}

test "what came back isn't said of the page's best, or of the next docking" {
  tab = open_tab("/")
  make_a_stray_cut(tab)
  dock_and_skip(tab)
  if each(true, false) {
    tab.click("Show the page's best")
  } else {
    undock(tab)
    tab.press("d")
  }

  expect returns(tab) == [] and tab.count(css(".dusk")) == 1
}

test "a dance that the album already has keeps its stray cut, until it's docked again" {
  tab = open_tab("/")
  tab.store(
    :local,
    album_key,
    `{"keepsakes":[[1,{"steps":1,"best":17,"pose":{"turn":0,"at":{"q":1,"r":0}},"home_cuts":[{"q":1,"r":4}],"visitor_cuts":[{"q":3,"r":2}]}]]}`,
  )
  tab.visit("/?wedding=1")
  tab.click("Back to my best, of 1 step")
  expect allowances(tab) == all_spent
  dock_and_undock(tab)
  expect tab.is_disabled("Back to my best, of 3 steps")
}
