import test_tabs { BrowserTab, css, open_blank_tab, open_tab, wait }
import ./player { finding, herald, numbers_of, point_at, press_keys, tap_at, visitor_stance }

with test_tabs

const refusal = "Applemere will never give up its tower."

// With one finger down already, puts down a second, spreads them and lifts both.
fn finish_pinch(tab: BrowserTab) {
  wide = numbers_of(tab, ".realms", "viewBox")[2]
  tab.finger_down(css(".stage"), 250.0, 300.0, finger: 2)
  tab.finger_move(css(".stage"), 290.0, 300.0, finger: 2)
  tab.finger_up()
  tab.finger_up(finger: 2)
  expect numbers_of(tab, ".realms", "viewBox")[2] < wide
}

test "a finding outlasts a pinch whose first finger slid the visitor" {
  tab = open_blank_tab()
  tab.add_touch_screen()
  tab.resize(390, 800)
  tab.visit("/?wedding=12")
  tab.set_frame_rate(5)
  start = visitor_stance(tab)
  tab.tap("Survey this fit")
  tab.finger_down(css(".stage"), 150.0, 300.0)
  tab.finger_move(css(".stage"), 100.0, 300.0)
  expect visitor_stance(tab) != start
  finish_pinch(tab)
  expect visitor_stance(tab) == start and tab.is_disabled("Undo")
  expect finding(tab) == "The realms don't touch, so this fit has no worth."
}

test "a refusal outlasts a pinch, and a finding is only hidden by a drag that's cancelled" {
  tab = open_tab("/?wedding=1")
  tab.set_frame_rate(5)
  tap_at(tab, 1, 1)
  tab.finger_down(css(".stage"), 150.0, 300.0)
  finish_pinch(tab)
  expect herald(tab).starts_with(refusal)

  press_keys(tab, "left left s")
  expect finding(tab).starts_with("This fit is worth 1 step.")
  wait(2s)
  point_at(tab, 6, 3)
  tab.pointer_down()
  point_at(tab, 8, 3)
  expect visitor_stance(tab) == (8, 3, 120.0) and finding(tab) == ""
  tab.press("escape")
  expect finding(tab).starts_with("This fit is worth 1 step.")
  tab.pointer_up()
  expect finding(tab).starts_with("This fit is worth 1 step.")
}
