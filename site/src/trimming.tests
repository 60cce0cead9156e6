// Shaving and restoring land, and what's said when a cut is made or refused.
import test_tabs { css, open_tab }
import ./player { allowances, ends_of, fly_to_the_fit, herald, tap_at, untouched }

with test_tabs

test "overlaps are striped, and shaving them joins the seam up" {
  tab = open_tab("/")
  expect herald(tab).starts_with("Drag Heatherhigh over to Applemere")
  fly_to_the_fit(tab)
  expect tab.count(css(".overlap")) == 2 and herald(tab).starts_with("2 tiles overlap. Tap")

  tap_at(tab, 1, 4)
  expect herald(tab).starts_with("Applemere gives up 1 tile. 1 tile overlaps.")
  expect allowances(tab) == ["Can spare 0 of 1 tile", "Can spare 1 of 1 tile"]
  expect tab.count(css(".home .token.spent")) == 1 and tab.count(css(".token.spent")) == 1

  tap_at(tab, 3, 2)
  expect herald(tab)
    == "Applemere will never give up its orchard. Heatherhigh gives up 1 tile. "
      + "The coasts meet for 17 steps, and the page found nothing longer. Time to dock!"
  expect tab.count(css(".overlap")) == 0
  expect tab.attribute(css(".scar.visitor"), "transform") == "translate(138.6 60.0)"

  // The seam runs from the north-east corner of tile (3, 0) to the south-east corner of (1, 5).
  expect ends_of(tab, ".seam") == ("121.2 -10.0", "138.6 160.0")
}

test "each kind of refusal is explained, and costs nothing" {
  tab = open_tab("/")
  tap_at(tab, 1, 1)
  expect herald(tab).starts_with("Applemere will never give up its tower.")
  tap_at(tab, -2, 6)
  expect herald(tab).starts_with("Applemere won't have its orchard cut adrift.")
  expect tab.count(css(".protected")) == 1
  tap_at(tab, 1, 2)
  expect herald(tab).starts_with("Applemere can only be shaved from the coast.")
  expect allowances(tab) == untouched and tab.is_disabled("Undo")

  tap_at(tab, 1, 0)
  tap_at(tab, 2, 0)
  expect herald(tab).starts_with("Applemere has no more land to spare.")
  expect tab.count(css(".scar")) == 1
}

test "the keyboard passes an overlap between the families, and keeps its focus" {
  tab = open_tab("/")
  fly_to_the_fit(tab)
  tab.press_in("Overlap, column 3, row 2", "enter")
  expect tab.is_focused("Given up by Heatherhigh, column 3, row 2")
  tab.press("space")
  expect tab.is_focused("Overlap, column 3, row 2") and allowances(tab) == untouched
  expect herald(tab).starts_with("Heatherhigh has its land back.")
}

test "all the land can be restored at once, and that can be undone" {
  tab = open_tab("/")
  expect tab.is_disabled("Restore land")
  fly_to_the_fit(tab)
  tab.press_in("Overlap, column 3, row 2", "enter")
  tab.press_in("Overlap, column 1, row 4", "enter")
  tab.click("Restore land")
  expect allowances(tab) == untouched and tab.count(css(".overlap")) == 2
  tab.press("ctrl+z")
  expect tab.count(css(".scar")) == 2
}
