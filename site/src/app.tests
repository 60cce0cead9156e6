// The page as a whole: its opening, its help and its music switch.
import test_tabs { css, open_tab }
import ./player { draw_fewer_frames, make_the_match }

with test_tabs

test "the page opens on the first wedding, with both realms and their landmarks" {
  tab = open_tab("/")
  expect tab.texts(css("h2")) == ["Rosalind & Casimir"]
  expect tab.count(css(".ground")) == 2
  expect tab.count(css(".landmark.home")) == 3 and tab.count(css(".landmark.visitor")) == 2
}

test "the rules can be read, and keys don't reach the realms meanwhile" {
  tab = open_tab("/")
  tab.click("How to play")
  expect tab.is_visible("No cut may remove a tower or an orchard, or set one adrift.")
  expect tab.has_text(css(".help"), "When you dock, the families first take back all that they can")
  expect tab.is_visible("Surveys and the notebook")
    and tab.has_text(css(".keys"), "Survey this fit")
  tab.press("e")
  tab.click("Back to the wedding")
  expect tab.count(css("dialog")) == 0 and tab.is_disabled("Undo")
}

test "the music can be turned off, and stays off" {
  tab = open_tab("/")
  expect tab.attribute("Music", "aria-pressed") == "true"
  tab.click("Music")
  tab.reload()
  expect tab.attribute("Music", "aria-pressed") == "false"
}

test "nothing that's clicked at random breaks the page" {
  set_time_limit(120s)
  tab = open_tab("/")
  draw_fewer_frames(tab, per_second: 10)
  make_the_match(tab)
  tab.run_random_steps(60)
}
