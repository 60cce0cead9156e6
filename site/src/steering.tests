// Turning and sliding the visitor by the keys, the buttons and the wheel.
import test_tabs { css, open_tab }
import ./player { press_keys, visitor_stance }

with test_tabs

test "the arrow keys slide the visitor, and north and south keep to one column" {
  tab = open_tab("/")
  expect visitor_stance(tab) == (8, 3, 120.0)
  press_keys(tab, "left left right")
  expect visitor_stance(tab) == (7, 3, 120.0)
  press_keys(tab, "up up")
  expect visitor_stance(tab) == (8, 1, 120.0)
  press_keys(tab, "down up down down down down")
  expect visitor_stance(tab) == (6, 5, 120.0)
}

test "the buttons and the keys turn the visitor in place" {
  tab = open_tab("/")
  tab.click("Turn right")
  expect visitor_stance(tab) == (8, 3, 180.0)
  tab.click("Turn left")
  press_keys(tab, "q q q q e")
  expect visitor_stance(tab) == (8, 3, 300.0)
}

test "the wheel turns the visitor once for a burst" {
  tab = open_tab("/")
  for _ in 0..3 { tab.scroll_by(css(".realms"), 0, 100) }
  expect visitor_stance(tab) == (8, 3, 180.0)
}

test "the visitor can't be sent out of sight" {
  tab = open_tab("/")
  for _ in 0..30 { tab.press("right") }
  expect visitor_stance(tab) == (24, 3, 120.0)
}
