// The notebook: its entries, choosing them and striking them out, and how it's saved.
import random
import test_tabs { BrowserTab, css, open_tab }
import ./player {
  allowances, choose_entry, dock_and_skip, draw_fewer_frames, fill_the_notebook, finding,
  fly_to_the_fit, gauges, given_up, numbers_in, open_wedding_2_from_the_album, press_keys,
  stretch_shown, turn_music_off, visitor_stance, worths,
}
import ./random_play { make, random_move }

with test_tabs

const first_key = "wedding-islands.notebook.1"

fn losses(tab: BrowserTab) -> List<Text> { tab.texts(css(".losses")) }

// The positions of the entries that are marked.
fn marked(tab: BrowserTab) -> List<Int> {
  [1, 2, 3, 4, 5].filter(i => tab.count(css(".notebook li:nth-child({i}) [aria-current]")) == 1)
}

test "an entry is chosen as one step to undo, and outlasts that, a docking and a reload" {
  tab = open_tab("/")
  fly_to_the_fit(tab)
  tab.press("s")
  expect worths(tab) == [17.0] and losses(tab) == ["Green loses 1, purple 1"]
  choose_entry(tab, 1)
  expect given_up(tab, "Applemere") == "(1, 4)" and given_up(tab, "Heatherhigh") == "(3, 2)"
  expect gauges(tab)[0] == "17 steps" and finding(tab) == ""
  tab.click("Undo")
  expect tab.count(css(".overlap")) == 2 and worths(tab) == [17.0]

  choose_entry(tab, 1)
  dock_and_skip(tab)
  expect tab.count(css(".verdict .won")) == 3 and worths(tab) == [17.0]
  tab.reload()
  expect worths(tab) == [17.0]
  open_wedding_2_from_the_album(tab)
  expect worths(tab) == []
  tab.back()
  expect worths(tab) == [17.0]
}

test "a fit that has no worth isn't entered" {
  tab = open_tab("/")
  press_keys(tab, "s q left left left s")
  expect worths(tab) == [] and tab.is_visible("Survey a fit to keep it here.")
}

test "choosing replaces the player's cuts, and adds nothing to the album" {
  tab = open_tab("/")
  press_keys(tab, "down down down left left left")
  tab.press_in("Overlap, column 1, row 5", "enter")
  tab.press("s")
  expect losses(tab) == ["Green loses 0, purple 1"] and marked(tab) == [1]
  choose_entry(tab, 1)
  expect given_up(tab, "Applemere") == "" and given_up(tab, "Heatherhigh") == "(1, 5)"
  expect gauges(tab)[0] == "5 steps"
  tab.click("Undo")
  expect given_up(tab, "Applemere") == "(1, 5)" and gauges(tab)[0] == "4 steps"
  tab.click("Album")
  expect tab.texts(css(".result"))[0] == "Not yet wed"
}

test "the notebook keeps the five longest, in order, and an entry can be struck out" {
  tab = open_tab("/")
  fill_the_notebook(tab)
  expect worths(tab) == [9.0, 9.0, 7.0, 6.0, 4.0] and marked(tab) == [3]
  nines: List<Text> = ["Green loses 0, purple 1", "Green loses 1, purple 1"]
  expect losses(tab)[..2] == nines and not finding(tab).contains("wasn't kept")

  press_keys(tab, "up s")
  expect finding(tab).starts_with("This fit is worth 3 steps.") and marked(tab) == []
  expect finding(tab).ends_with(". It wasn't kept, as the notebook had five at least as long.")
  choose_entry(tab, 1)
  tab.press("s")
  expect worths(tab) == [9.0, 9.0, 7.0, 6.0, 4.0] and marked(tab) == [1]
  expect losses(tab)[..2] == nines and not finding(tab).contains("wasn't kept")

  tab.click("Strike out entry 3, of 7 steps")
  tab.reload()
  expect worths(tab) == [9.0, 9.0, 6.0, 4.0] and losses(tab)[..2] == nines
}

test "a saved entry that's unreadable is left out, and a saved worth isn't believed" {
  tab = open_tab("/")
  fill_the_notebook(tab)
  tab.click("Strike out entry 3, of 7 steps")
  var lines = (tab.stored(:local, first_key) else "").lines().map(line => Text(line))
  lines[2] = each("\{broken", lines[2].replace("turn", "tarn"))
  lines[3] = lines[3].replace("}", `,"worth":99,"steps":99}`)
  tab.store(:local, first_key, lines.join("\n"))
  tab.reload()
  expect worths(tab) == [9.0, 9.0, 4.0]
}

test "land that falls is counted in an entry, and falls when it's chosen" {
  tab = open_tab("/?wedding=2")
  press_keys(tab, "q up up up up left left left left s")
  expect tab.count(css(".overlap")) == 2
  expect worths(tab) == [14.0] and losses(tab) == ["Green loses 2, purple 1"]
  choose_entry(tab, 1)
  expect given_up(tab, "Fernhollow") == "(2, -4) (1, -3)"
  expect given_up(tab, "Thistledown") == "(3, -1)" and gauges(tab)[0] == "14 steps"
}

test "of two equal dances, the entry is the one that loses less" {
  tab = open_tab("/?wedding=2")
  press_keys(tab, "e e e up up up up left left left left left s")
  choose_entry(tab, 1)
  expect given_up(tab, "Fernhollow") == "(2, -4) (2, -1)" and given_up(tab, "Thistledown") == ""
  expect gauges(tab)[0] == "9 steps"
}

test "the twelfth wedding's best fit is shared out in one choice" {
  tab = open_tab("/?wedding=12")
  press_keys(tab, "q q " + "down ".repeat(5) + "left ".repeat(16) + "s")
  expect worths(tab) == [32.0] and losses(tab) == ["Green loses 4, purple 4"]
  choose_entry(tab, 1)
  expect given_up(tab, "Lindenshaw") == "(-4, 2) (-3, 4) (0, 5) (-3, 6)"
  expect given_up(tab, "Vesperness") == "(-5, 3) (-4, 3) (1, 3) (-5, 4)"
  expect gauges(tab)[0] == "32 steps" and tab.is_enabled("Dock and dance")
}

test "the keyboard chooses an entry from afar, changes its cuts, and strikes it out" {
  tab = open_tab("/")
  fly_to_the_fit(tab)
  press_keys(tab, "s e right right")
  tab.focus("Ask for a hint")
  press_keys(tab, "tab enter")
  expect visitor_stance(tab) == (4, 2, 0.0) and gauges(tab)[0] == "17 steps"
  press_keys(tab, "tab enter")
  expect worths(tab) == [] and tab.is_focused(css(".notebook"))
  tab.press_in("Given up by Heatherhigh, column 3, row 2", "enter")
  expect allowances(tab) == ["Can spare 0 of 1 tile", "Can spare 1 of 1 tile"]
  tab.press("ctrl+z")
  expect worths(tab) == []
}

test "no entry is chosen during a drag or once docked" {
  tab = open_tab("/")
  press_keys(tab, "q q up left left left left s right")
  tab.point_at(css(".realms"), 0.0, 0.0)
  tab.pointer_down()
  tab.press_in(css(".entry"), "enter")
  expect visitor_stance(tab) == (5, 2, 0.0)
  press_keys(tab, "d s")
  expect tab.is_disabled(css(".entry")) and worths(tab) == [17.0]
}

test "two tabs share a wedding's notebook, and neither overwrites the other" {
  first = open_tab("/?wedding=1")
  second = open_tab("/?wedding=1")
  press_keys(first, "left left s")
  press_keys(second, "left left left s")
  press_keys(first, "left up s")
  second.click("Strike out entry 3, of 1 step")
  expect worths(first) == [9.0, 4.0] and worths(second) == [9.0, 4.0]
}

test "a notebook that can't be saved still works, and says so" {
  tab = open_tab("/")
  tab.set_storage_full(true)
  press_keys(tab, "left left s left s")
  expect worths(tab) == [4.0, 1.0] and tab.is_visible("This browser couldn't save the notebook.")
  tab.set_storage_full(false)
  tab.press("s")
  expect not tab.is_visible("This browser couldn't save the notebook.")
  tab.reload()
  expect worths(tab) == [4.0, 1.0]
}

test "in a random game, an entry gives realms that can dock, with the figures that it shows" {
  set_time_limit(2m)
  var rng = random.new(each(0..4))
  tab = open_tab("/?wedding=1")
  draw_fewer_frames(tab)
  turn_music_off(tab)
  fill_the_notebook(tab)
  for _ in 0..12 {
    for _ in 0..3 { make(tab, random_move(edit rng)) }
    if not tab.is_visible("Dock and dance") { make(tab, :undo) }
    tab.press("s")
    listed = worths(tab)
    expect listed.size == 5 and every i in 1..5 { listed[i - 1] >= listed[i] }

    i = rng.below(5)
    lost = numbers_in(tab.texts(css(".losses"))[i])
    choose_entry(tab, i + 1)
    expect tab.is_enabled("Dock and dance") and F64(stretch_shown(tab)) == listed[i]
    expect ["home", "visitor"].map(family => F64(tab.count(css(".scar.{family}")))) == lost
    expect tab.count(css(".entry[aria-current]")) == 1 and worths(tab) == listed
  }
}

test "once another wedding is opened, it's that one's notebook that's saved and shared" {
  first = open_tab("/?wedding=1")
  press_keys(first, "left left s")
  open_wedding_2_from_the_album(first)
  press_keys(first, "q up up up up left left left left s")
  second = open_tab("/?wedding=2")
  expect worths(second) == [14.0]
  second.click("Strike out entry 1, of 14 steps")
  expect worths(first) == []
  first.back()
  expect worths(first) == [1.0]
}
