// The moves of a random game, for tests to play on the page.
import random
import test_tabs { BrowserTab, css }

pub type Move =
  | left
  | right
  | up
  | down
  | turn
  | tap
  | undo
  | dock
  | undock
  | restore
  | my_best
  | reload

pub fn random_move(edit rng: random.Rng) -> Move { Move.all[rng.below(Move.all.size)] }

fn click_if_offered(tab: BrowserTab, label: Str) {
  if tab.is_visible(label) and tab.is_enabled(label) { tab.click(label) }
}

pub fn make(tab: BrowserTab, move: Move) {
  match move {
    :left | :right | :up | :down => tab.press(move.name)
    :turn => tab.press("e")
    :tap => if tab.count(css(".spot")) > 0 {
      tab.press_in(css(".spot:nth-child(1 of .spot)"), "enter")
    }
    :undo => tab.press("ctrl+z")
    :dock => tab.press("d")
    :undock => click_if_offered(tab, "Undock and try again")
    :restore => click_if_offered(tab, "Restore land")
    :my_best => for label in tab.texts(css(".outcome .ghost")) { click_if_offered(tab, label) }
    :reload => tab.reload()
  }
}
