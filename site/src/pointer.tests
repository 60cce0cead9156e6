import test_tabs { BrowserTab, css, open_tab, wait }
import ./player { allowances, gauges, point_at, press_keys, tap_at, visitor_stance }

with test_tabs

const untouched: List<Text> = ["Can spare 1 of 1 tile", "Can spare 1 of 1 tile"]

fn hold(tab: BrowserTab, q: Int, r: Int) {
  wait(2s)
  point_at(tab, q, r)
  tab.pointer_down()
}

test "turning the visitor while it's held shaves nothing" {
  tab = open_tab("/?wedding=1")
  tab.set_frame_rate(5)
  press_keys(tab, "q q q up left left left left")
  hold(tab, 6, 2)
  each(tab.press("e"), tab.scroll_by(css(".realms"), 0, 100))
  tab.pointer_up()
  expect visitor_stance(tab) == (4, 2, 0.0) and allowances(tab) == untouched
  tap_at(tab, 3, 2)
  tap_at(tab, 1, 4)
  expect gauges(tab)[0] == "17 steps"
}
