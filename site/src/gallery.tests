import test_tabs { css, open_tab }
import ./player { make_a_poor_match }

with test_tabs

test "the album shows each wedding's dance, and opens the one that's chosen" {
  tab = open_tab("/")
  make_a_poor_match(tab)
  tab.click("Dock and dance")
  tab.click("Album")
  expect tab.texts(css(".result")) == ["3 of 17 steps"] + List<Text>.filled(11, "Not yet wed")
  expect tab.count(css(".gallery .won")) == 1 and tab.count(css(".portrait.wed")) == 1

  tab.click(css("strong", text: "3. Imogen & Isolde"))
  expect tab.address() == "/?wedding=3" and tab.texts(css("h2")) == ["Imogen & Isolde"]
}

test "the album opens at the season in play, and stops at the first and the last" {
  tab = open_tab("/?wedding=13")
  tab.click("Album")
  expect tab.is_visible("Season 2") and tab.texts(css("a strong"))[0].starts_with("13. ")
  tab.click("Earlier season")
  expect tab.is_disabled("Earlier season")

  tab.visit("/?wedding=1200")
  tab.click("Album")
  expect tab.is_visible("Season 100") and tab.is_disabled("Later season")
}
