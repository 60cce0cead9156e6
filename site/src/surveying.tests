// What a survey says, and when one can be made.
import test_tabs { css, open_tab }
import ./player {
  allowances, best_finding, finding, fly_to_the_fit, gauges, herald, make_the_match, point_at,
  press_keys, untouched, visitor_stance,
}

with test_tabs

test "a survey gives the worth and the losses, and moves and shaves nothing" {
  tab = open_tab("/")
  fly_to_the_fit(tab)
  each(tab.press("s"), tab.click("Survey this fit"))
  expect finding(tab) == best_finding and herald(tab).contains("2 tiles overlap. Tap")
  expect tab.count(css(".overlap")) == 2 and visitor_stance(tab) == (4, 2, 0.0)
  expect allowances(tab) == untouched

  // The step that's undone is the last slide.
  tab.click("Undo")
  expect visitor_stance(tab) == (5, 2, 0.0)
}

test "a survey says when the realms don't touch, or no sharing can dock" {
  tab = open_tab("/")
  tab.press("s")
  expect finding(tab) == "The realms don't touch, so this fit has no worth."
  expect tab.is_disabled("Undo")
  press_keys(tab, "q left left left")
  expect finding(tab) == ""
  tab.press("s")
  expect finding(tab) == "No sharing can dock, so this fit has no worth."
}

test "a survey starts from whole realms, whatever has been shaved" {
  tab = open_tab("/")
  press_keys(tab, "down down down left left left")
  tab.press_in("Overlap, column 1, row 5", "enter")
  tab.press("s")
  expect finding(tab)
    == "This fit is worth 5 steps. Applemere would lose 0 tiles, and Heatherhigh 1 tile."
  expect gauges(tab)[0] == "4 steps" and tab.is_visible("Given up by Applemere, column 1, row 5")
}

test "a survey does nothing during a drag, or once docked" {
  tab = open_tab("/")
  make_the_match(tab)
  point_at(tab, 4, 2)
  each(tab.pointer_down(), tab.press("d"))
  tab.press("s")
  expect finding(tab) == ""
  tab.press("ctrl+z")  // This cancels the drag, or undocks.
  tab.press("s")
  expect finding(tab) == best_finding
}
