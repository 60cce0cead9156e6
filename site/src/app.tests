import test_tabs { css, open_tab }

with test_tabs

test "the page opens on the first wedding, with both realms and their landmarks" {
  tab = open_tab("/")
  expect tab.texts(css("h2")) == ["Rosalind & Casimir"]
  expect tab.count(css(".ground")) == 2
  expect tab.count(css(".landmark.home")) == 3 and tab.count(css(".landmark.visitor")) == 2
}
