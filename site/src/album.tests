// The album: what it keeps and shows, and what comes of one that's damaged or can't be saved.
import random
import test_tabs { BrowserTab, css, open_blank_tab, open_tab }
import ./player {
  album_key, allowances, dock_and_skip, dock_and_undock, gauges, make_a_poor_match, make_the_match,
  numbers_in, press_keys, stretch_shown, turn_music_off,
}
import ./random_play { Move, make, random_move }

with test_tabs

test "the album shows each wedding's dance, and opens the one that's chosen" {
  tab = open_tab("/")
  make_a_poor_match(tab)
  tab.click("Dock and dance")
  tab.click("Album")
  expect tab.texts(css(".result")) == ["3 of 17 steps"] + List<Text>.filled(11, "Not yet wed")
  expect tab.count(css(".gallery .won")) == 1 and tab.count(css(".portrait.wed")) == 1

  tab.click(css("strong", text: "3. Imogen & Isolde"))
  expect tab.address() == "/?wedding=3" and tab.texts(css("h2")) == ["Imogen & Isolde"]
}

test "the album opens at the season in play, and stops at the first and the last" {
  tab = open_tab("/?wedding=13")
  tab.click("Album")
  expect tab.is_visible("Season 2") and tab.texts(css("a strong"))[0].starts_with("13. ")
  tab.click("Earlier season")
  expect tab.is_disabled("Earlier season")

  tab.visit("/?wedding=1200")
  tab.click("Album")
  expect tab.is_visible("Season 100") and tab.is_disabled("Later season")
}

// Changes the saved album by hand, and reloads the page.
fn tamper(tab: BrowserTab, from: Str, to: Str) {
  saved = tab.stored(:local, album_key) else panic("nothing was saved")
  expect saved.contains(from)
  tab.store(:local, album_key, saved.replace(from, to))
  tab.reload()
}

test "saved steps that the moves don't bear out aren't shown, and don't keep out a true dance" {
  tab = open_tab("/")
  make_a_poor_match(tab)
  tab.click("Dock and dance")
  tamper(tab, `"steps":3`, `"steps":99`)
  tab.click("Album")
  expect tab.texts(css(".result"))[0] == "Not yet wed" and tab.count(css(".gallery .won")) == 0
  tab.click("Close")

  make_the_match(tab)
  tab.click("Dock and dance")
  tab.reload()
  expect tab.is_visible("Back to my best, of 17 steps")
  tab.click("Album")
  expect tab.texts(css(".result"))[0] == "17 of 17 steps" and tab.count(css(".gallery .won")) == 3
}

test "lowering the page's best in the saved album wins no rings" {
  tab = open_tab("/")
  make_a_poor_match(tab)
  tab.click("Dock and dance")
  tamper(tab, `"best":17`, `"best":3`)
  tab.click("Album")
  expect tab.texts(css(".result"))[0] == "3 of 17 steps" and tab.count(css(".gallery .won")) == 1
}

test "one saved dance that can't be read doesn't take the others with it" {
  tab = open_tab("/")
  make_the_match(tab)
  tab.click("Dock and dance")
  tamper(tab, `"keepsakes":[`, `"keepsakes":[[2,{"steps":-3}],`)
  expect tab.is_visible("Back to my best, of 17 steps")

  make_a_poor_match(tab)
  tab.click("Dock and dance")
  tab.click("Album")
  expect tab.texts(css(".result"))[..2] == ["17 of 17 steps", "Not yet wed"]
}

test "the next save keeps the text of an album that couldn't all be read" {
  (damaged, suffix) =
    each(("\{broken", ".unread"), (`{"keepsakes":[[2,{"steps":-3}]]}`, ".replaced"))
  tab = open_blank_tab()
  tab.store(:local, album_key, damaged)
  tab.visit("/?wedding=1")
  press_keys(tab, "left left d")
  expect tab.stored(:local, "{album_key}{suffix}") == damaged
  tab.reload()
  tab.click("Album")
  expect tab.texts(css(".result"))[..2] == ["1 of 17 steps", "Not yet wed"]
}

test "a dance that the page's first version saved at the last wedding is still there" {
  tab = open_tab("/?wedding=1200")
  saved = `{"keepsakes":[[1200,{"steps":34,"best":34,"pose":{"turn":0,"at":{"q":0,"r":0}},`
    + `"home_cuts":[{"q":5,"r":-2},{"q":5,"r":0},{"q":3,"r":-6},{"q":0,"r":3}],`
    + `"visitor_cuts":[{"q":6,"r":-1},{"q":3,"r":-2},{"q":3,"r":0},{"q":3,"r":-5}]}]]}`
  tab.store(:local, album_key, saved)
  tab.reload()
  expect tab.is_visible("Back to my best, of 34 steps")
  tab.click("Album")
  expect tab.texts(css(".result")) == List<Text>.filled(11, "Not yet wed") + ["34 of 34 steps"]
}

test "the longest dance outlasts a reload and a worse one, and can be set up again" {
  tab = open_tab("/")
  make_the_match(tab)
  tab.click("Dock and dance")
  tab.reload()
  make_a_poor_match(tab)
  dock_and_skip(tab)
  tab.click("Undock and try again")
  tab.click("Back to my best, of 17 steps")
  expect gauges(tab) == ["17 steps", "17 steps"] and tab.is_enabled("Dock and dance")
  tab.click("Undo")
  expect gauges(tab) == ["3 steps", "17 steps"]
}

test "two tabs don't overwrite each other's longer dance" {
  first = open_tab("/?wedding=1")
  second = open_tab("/?wedding=1")
  make_the_match(first)
  make_a_poor_match(second)
  first.click("Dock and dance")
  second.click("Dock and dance")
  second.reload()
  expect second.is_visible("Back to my best, of 17 steps")
}

test "looking at the page's best doesn't make it the player's" {
  tab = open_tab("/")
  make_a_poor_match(tab)
  dock_and_skip(tab)
  tab.click("Show the page's best")
  tab.press("d")
  tab.reload()
  expect tab.is_visible("Back to my best, of 3 steps")
}

test "the game goes on when the album is damaged or can't be saved" {
  tab = open_tab("/")
  tab.store(:local, album_key, "\{broken")
  tab.reload()
  tab.set_storage_full(true)
  make_the_match(tab)
  dock_and_skip(tab)
  expect tab.is_visible("A perfect match")
}

// Docks and undocks. That may lengthen the stretch and refund land, but never the reverse.
fn stretch_with_land_back(tab: BrowserTab) -> Int {
  (before, spare) = (stretch_shown(tab), allowances(tab).map(text => numbers_in(text)[0]))
  dock_and_undock(tab)
  for i, text in allowances(tab) { expect numbers_in(text)[0] >= spare[i] }
  expect stretch_shown(tab) >= before
  stretch_shown(tab)
}

// Random clicks seldom bring the realms together, so these games begin with them in place.
test "the album ends up with the longest dance of a random game" {
  set_time_limit(2m)
  var rng = random.new(each(0..6))
  moves = List.filled_by(30, _ => random_move(edit rng))
  tab = open_tab("/?wedding=1")
  turn_music_off(tab)
  each(make_the_match(tab), make_a_poor_match(tab))
  var longest = 0
  for move in [Move.dock, :undo] + moves + [Move.dock] {
    if move == :dock and tab.is_visible("Dock and dance") and tab.is_enabled("Dock and dance") {
      longest = max(longest, stretch_with_land_back(tab))
    }

    make(tab, move)
  }

  tab.click("Album")
  expect tab.texts(css(".result"))[0] == "{longest} of 17 steps"
}
