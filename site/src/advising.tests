// The advice that the page gives where tiles overlap.
import test_tabs { open_tab }
import ./player { fly_to_the_fit, gauges, herald, press_keys, tap_at }

with test_tabs

const shave = "Tap a striped tile to shave it, and again to have the other family give it up."
const restore = "To pay for that, first restore the land that was shaved elsewhere."
const pass_along = "Tap a tile that has already been given up, to change who loses it."

test "land that fell outside the overlap isn't called shaved elsewhere" {
  tab = open_tab("/?wedding=2")
  press_keys(tab, "up ".repeat(5) + "left ".repeat(10))
  expect herald(tab) == "4 tiles overlap. {shave}"
  tap_at(tab, 1, -3)
  expect herald(tab)
    == "Fernhollow gives up 2 tiles, counting the land that fell with the cut. "
      + "3 tiles overlap. {pass_along}"
  tap_at(tab, 1, -3)
  expect herald(tab) == "Thistledown gives up 1 tile. 3 tiles overlap. {shave}"
}

test "the advice is to restore if the one family that could give way has shaved elsewhere" {
  tab = open_tab("/?wedding=1")
  press_keys(tab, "left left left")
  tap_at(tab, 7, 2)
  expect herald(tab) == "Heatherhigh gives up 1 tile. 1 tile overlaps. {restore}"
  tap_at(tab, 7, 2)
  expect herald(tab) == "Heatherhigh has its land back. 1 tile overlaps. {shave}"
  tap_at(tab, 3, 2)
  expect gauges(tab)[0] == "4 steps" and tab.is_enabled("Dock and dance")
}

test "the advice is to pass a loss along if the wrong family has given way" {
  tab = open_tab("/?wedding=1")
  press_keys(tab, "q down left left left")
  tap_at(tab, 1, 5)
  expect herald(tab) == "Applemere gives up 1 tile. 1 tile overlaps. {pass_along}"
  expect tab.is_visible("Overlap, column 2, row 3")
  tap_at(tab, 1, 5)
  expect herald(tab) == "Heatherhigh gives up 1 tile. 1 tile overlaps. {shave}"
  tap_at(tab, 2, 3)
  expect gauges(tab)[0] == "8 steps" and tab.is_enabled("Dock and dance")
}

test "a fit isn't called hopeless just because the allowance was spent elsewhere" {
  tab = open_tab("/")
  tap_at(tab, 1, 0)
  fly_to_the_fit(tab)
  expect herald(tab)
    == "2 tiles overlap. To pay for that, first restore the land that was shaved elsewhere."
  tap_at(tab, 1, 0)
  expect herald(tab).starts_with("Applemere has its land back. 2 tiles overlap. Tap")
}

test "too deep an overlap is called hopeless" {
  tab = open_tab("/")
  fly_to_the_fit(tab)
  tab.press("left")
  expect herald(tab)
    == "8 tiles overlap, which is more than the families can spare. Try another fit."
}

test "nobody is told to tap where a tower lies on an orchard" {
  tab = open_tab("/")
  press_keys(tab, "q left left left")
  expect herald(tab) == "1 tile overlaps, but no sharing can dock. Look for another fit."
}

test "it's said just once that no sharing can dock, with a survey's finding or without" {
  tab = open_tab("/")
  press_keys(tab, "q left left left s")
  expect herald(tab)
    == "No sharing can dock, so this fit has no worth. 1 tile overlaps. Look for another fit."
  press_keys(tab, "right left")
  expect herald(tab) == "1 tile overlaps, but no sharing can dock. Look for another fit."
}
