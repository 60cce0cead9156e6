import test_tabs { css, open_tab }
import ./player {
  album_key, all_spent, allowances, dock_and_skip, first_draft_key, gauges, make_a_poor_match,
  make_the_match, visitor_stance,
}

with test_tabs

test "the next wedding starts afresh, and Back returns to the one before" {
  tab = open_tab("/")
  expect tab.address() == "/?wedding=1"
  make_the_match(tab)
  dock_and_skip(tab)
  tab.click("Next wedding")
  expect tab.address() == "/?wedding=2" and tab.texts(css("h2")) == ["Tobias & Noor"]
  expect allowances(tab) == ["Can spare 2 of 2 tiles", "Can spare 2 of 2 tiles"]
  expect gauges(tab) == ["0 steps", "23 steps"] and tab.count(css(".dancer")) == 0
  expect tab.is_disabled("Undo") and not tab.is_visible("Back to my best, of 17 steps")

  tab.back()
  expect gauges(tab) == ["0 steps", "17 steps"] and tab.is_visible("Back to my best, of 17 steps")
}

test "an address that names no wedding opens the first that hasn't been danced" {
  tab = open_tab("/")
  make_a_poor_match(tab)
  tab.click("Dock and dance")
  tab.visit(each("/", "/?wedding=0", "/?wedding=1201", "/?wedding=cake"))
  expect tab.address() == "/?wedding=2" and tab.texts(css("h2")) == ["Tobias & Noor"]
}

test "the longest dance outlasts a reload and a worse one, and can be set up again" {
  tab = open_tab("/")
  make_the_match(tab)
  tab.click("Dock and dance")
  tab.reload()
  make_a_poor_match(tab)
  dock_and_skip(tab)
  tab.click("Undock and try again")
  tab.click("Back to my best, of 17 steps")
  expect gauges(tab) == ["17 steps", "17 steps"] and tab.is_enabled("Dock and dance")
  tab.click("Undo")
  expect gauges(tab) == ["3 steps", "17 steps"]
}

test "a fit that hasn't been docked is still there after a reload" {
  tab = open_tab("/")
  make_the_match(tab)
  tab.reload()
  expect gauges(tab) == ["17 steps", "17 steps"] and tab.is_enabled("Dock and dance")
  expect allowances(tab) == all_spent
}

test "a draft that's damaged, or has the visitor out of reach, gives way to the opening" {
  tab = open_tab("/")
  cuts = `"home_cuts":[],"visitor_cuts":[]}`
  draft = each(
    "\{broken",
    `{"pose":{"at":{"q":40}},` + cuts,
    `{"pose":{"at":{"q":9223372036854775807}},` + cuts,
  )
  tab.store(:local, first_draft_key, draft)
  tab.reload()
  expect visitor_stance(tab) == (8, 3, 120.0)
}

test "an edited draft can't take a landmark, or more land than a family allows" {
  tab = open_tab("/")
  draft = `{"pose":{},"home_cuts":[{"q":3,"r":2},{"q":1,"r":4},{"q":1,"r":0}],"visitor_cuts":[]}`
  tab.store(:local, first_draft_key, draft)
  tab.reload()
  expect tab.count(css(".scar")) == 1 and tab.is_visible("Given up by Applemere, column 1, row 4")
}

test "a tab that's only looked at doesn't undo another tab's fit" {
  idle = open_tab("/?wedding=1")
  busy = open_tab("/?wedding=1")
  make_the_match(busy)
  idle.click("Ask for a hint")
  idle.visit("/?wedding=2")
  busy.reload()
  expect gauges(busy) == ["17 steps", "17 steps"]
}

test "two tabs don't overwrite each other's longer dance" {
  first = open_tab("/?wedding=1")
  second = open_tab("/?wedding=1")
  make_the_match(first)
  make_a_poor_match(second)
  first.click("Dock and dance")
  second.click("Dock and dance")
  second.reload()
  expect second.is_visible("Back to my best, of 17 steps")
}

test "looking at the page's best doesn't make it the player's" {
  tab = open_tab("/")
  make_a_poor_match(tab)
  dock_and_skip(tab)
  tab.click("Show the page's best")
  tab.press("d")
  tab.reload()
  expect tab.is_visible("Back to my best, of 3 steps")
}

test "the game goes on when the album is damaged or can't be saved" {
  tab = open_tab("/")
  tab.store(:local, album_key, "\{broken")
  tab.reload()
  tab.set_storage_full(true)
  make_the_match(tab)
  dock_and_skip(tab)
  expect tab.is_visible("A perfect match")
}
