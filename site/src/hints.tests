import test_tabs { BrowserTab, css, open_tab, wait }
import ./player { ends_of, fly_to_the_fit, press_keys }

with test_tabs

test "hints trace one coast, then both, and then go away" {
  tab = open_tab("/")
  tab.click("Ask for a hint")
  expect tab.count(css(".trace")) == 1
  expect ends_of(tab, ".home .dots") == ("121.2 -10.0", "138.6 160.0")
  expect tab.texts(css(".hint"))[0].ends_with("dotted line on Applemere.")
  tab.click("Another hint")
  expect tab.count(css(".trace")) == 2
  tab.click("Hide the hints")
  expect tab.count(css(".trace")) == 0 and tab.count(css(".hint")) == 0
}

fn hearts_meet(tab: BrowserTab) -> Bool {
  wait(2s)
  tab.bounding_box(css(".home .heart")).overlaps(tab.bounding_box(css(".visitor .heart")))
}

test "the hearts meet when the realms fit" {
  tab = open_tab("/")
  press_keys(tab, "h h")
  expect not hearts_meet(tab)
  fly_to_the_fit(tab)
  expect hearts_meet(tab)
}

test "a hint doesn't spoil the next wedding" {
  tab = open_tab("/")
  tab.click("Ask for a hint")
  tab.click("Album")
  tab.click(css("strong", text: "2. Tobias & Noor"))
  expect tab.count(css(".trace")) == 0
}
