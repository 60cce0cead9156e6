import test_tabs { BrowserTab, open_tab }
import ./player {
  album_key, all_spent, allowances, dock_and_undock, draw_fewer_frames, first_draft_key, gauges,
  make_a_poor_match, make_the_match, press_keys, turn_music_off, undock, visitor_stance,
}
import ./rules/album { Album }

with test_tabs

const save_failed = "Your changes couldn't be saved on this device."

test "a docking that can't be saved leaves the draft, until one can" {
  tab = open_tab("/?wedding=1")
  has_short_dance = each(false, true)
  if has_short_dance {
    press_keys(tab, "left left d")
    tab.reload()
    expect tab.is_visible("Back to my best, of 1 step")
  }

  make_the_match(tab)
  tab.set_storage_full(true)
  tab.click("Dock and dance")
  expect tab.is_visible(save_failed)
  tab.reload()
  expect gauges(tab)[0] == "17 steps" and visitor_stance(tab) == (4, 2, 0.0)
  expect allowances(tab) == all_spent

  tab.set_storage_full(false)
  tab.click("Dock and dance")
  expect not tab.is_visible(save_failed)
  tab.reload()
  expect tab.is_visible("Back to my best, of 17 steps") and visitor_stance(tab) == (8, 3, 120.0)
}

// The first wedding's dance, as the next visit would find it.
fn steps_saved(tab: BrowserTab) -> Int {
  album = Album.from_saved(tab.stored(:local, album_key) else "") else return 0
  album.dance_at(Wedding(1))?.steps() else 0
}

// Docks the first wedding for 1 step, 3, or 17, and then undoes it all.
fn dock_and_check_the_draft(tab: BrowserTab, steps: Int, is_full: Bool = false) {
  match steps {
    1 => press_keys(tab, "left left")
    3 => make_a_poor_match(tab)
    else => make_the_match(tab)
  }

  draft = tab.stored(:local, first_draft_key)
  expect draft is not none and gauges(tab)[0] == steps.with_noun("step", "steps")
  tab.set_storage_full(is_full)
  tab.press("d")
  expect is_full or steps_saved(tab) >= steps
  expect tab.stored(:local, first_draft_key) == if steps_saved(tab) >= steps { none } else { draft }

  tab.set_storage_full(false)
  undock(tab)
  while tab.is_enabled("Undo") { tab.press("ctrl+z") }
}

// A dance that couldn't be saved stays in the page's own album, which mustn't be taken for saved.
test "docking removes the draft just when the saved album has a dance that's as long" {
  set_time_limit(2m)
  tab = open_tab("/?wedding=1")
  draw_fewer_frames(tab, per_second: 2)
  turn_music_off(tab)
  dock_and_check_the_draft(tab, 3, is_full: each(true, false))
  dock_and_check_the_draft(tab, each(1, 3, 17), is_full: each(true, false))
}

test "a docking that couldn't be saved is saved by the next, which removes the draft" {
  tab = open_tab("/?wedding=1")
  make_the_match(tab)
  tab.set_storage_full(true)
  for _ in 0..2 { dock_and_undock(tab) }
  expect steps_saved(tab) == 0
  tab.set_storage_full(false)
  tab.press("d")
  expect steps_saved(tab) == 17 and tab.stored(:local, first_draft_key) is none
}
