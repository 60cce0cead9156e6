import test_tabs { open_tab }
import ./player { allowances, gauges, make_the_match, press_keys, visitor_stance }

with test_tabs

const save_failed = "Your changes couldn't be saved on this device."

test "a docking that can't be saved leaves the draft, until one can" {
  tab = open_tab("/?wedding=1")
  has_short_dance = each(false, true)
  if has_short_dance {
    press_keys(tab, "left left d")
    tab.reload()
    expect tab.is_visible("Back to my best, of 1 step")
  }

  make_the_match(tab)
  tab.set_storage_full(true)
  tab.click("Dock and dance")
  expect tab.is_visible(save_failed)
  tab.reload()
  expect gauges(tab)[0] == "17 steps" and visitor_stance(tab) == (4, 2, 0.0)
  expect allowances(tab) == ["Can spare 0 of 1 tile", "Can spare 0 of 1 tile"]

  tab.set_storage_full(false)
  tab.click("Dock and dance")
  expect not tab.is_visible(save_failed)
  tab.reload()
  expect tab.is_visible("Back to my best, of 17 steps") and visitor_stance(tab) == (8, 3, 120.0)
}
