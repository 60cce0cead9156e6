// Drafts: when an arrangement is saved, found again and removed.
import random
import test_tabs { BrowserTab, css, open_blank_tab, open_tab }
import ./player {
  album_key, all_spent, allowances, dock_and_undock, draw_fewer_frames, first_draft_key, gauges,
  make_a_poor_match, make_the_match, open_wedding_2_from_the_album, press_keys, turn_music_off,
  undock, visitor_stance,
}
import ./random_play { Move, make, random_move }
import ./rules/album { Album }

with test_tabs

test "a fit that hasn't been docked is still there after a reload" {
  tab = open_tab("/")
  make_the_match(tab)
  tab.reload()
  expect gauges(tab) == ["17 steps", "17 steps"] and tab.is_enabled("Dock and dance")
  expect allowances(tab) == all_spent
}

test "there's no draft while the realms are at their opening" {
  tab = open_tab("/?wedding=1")
  tab.press("left")
  expect tab.stored(:local, first_draft_key) is not none
  tab.press("right")
  expect tab.stored(:local, first_draft_key) is none
  press_keys(tab, "e ctrl+z")
  expect tab.stored(:local, first_draft_key) is none
}

test "in a tall window the visitor waits to the south, and that's no draft either" {
  tab = open_blank_tab()
  tab.resize(390, 800)
  tab.visit("/?wedding=1")
  expect visitor_stance(tab) == (-5, 13, 120.0) and tab.stored(:local, first_draft_key) is none
}

// All that shows of how the realms are arranged.
fn arrangement(tab: BrowserTab) -> ((Int, Int, F64), List<Text?>, List<Text>) {
  fields = ["home", "visitor"].map(family => tab.attribute(css(".{family} .grass"), "d"))
  (visitor_stance(tab), fields, allowances(tab) + gauges(tab))
}

type Absence = reload | another_wedding | another_visit

fn go_and_return(tab: BrowserTab, absence: Absence) {
  match absence {
    :reload => tab.reload()
    :another_wedding => {
      open_wedding_2_from_the_album(tab)
      tab.press("e")
      tab.back()
    }
    :another_visit => {
      tab.visit("/?wedding=2")
      tab.visit("/?wedding=1")
    }
  }
}

test "whatever the last move was, a wedding that's left is found as it was, unless it was docked" {
  set_time_limit(2m)
  last = each(Move.all)
  var rng = random.new(Int(last))
  tab = open_tab("/?wedding=1")
  draw_fewer_frames(tab)
  turn_music_off(tab)
  opening = arrangement(tab)
  make_the_match(tab)
  for move in List.filled_by(4, _ => random_move(edit rng)) + [last] { make(tab, move) }

  expected = if tab.is_visible("Dock and dance") { arrangement(tab) } else { opening }
  go_and_return(tab, Absence.all[Int(last) % Absence.all.size])
  expect arrangement(tab) == expected
}

test "a draft that's damaged, or has the visitor out of reach, gives way to the opening" {
  tab = open_tab("/")
  cuts = `"home_cuts":[],"visitor_cuts":[]}`
  draft = each(
    "\{broken",
    `{"pose":{"at":{"q":40}},` + cuts,
    `{"pose":{"at":{"q":9223372036854775807}},` + cuts,
  )
  tab.store(:local, first_draft_key, draft)
  tab.reload()
  expect visitor_stance(tab) == (8, 3, 120.0)
}

test "an edited draft can't take a landmark, or more land than a family allows" {
  tab = open_tab("/")
  draft = `{"pose":{},"home_cuts":[{"q":3,"r":2},{"q":1,"r":4},{"q":1,"r":0}],"visitor_cuts":[]}`
  tab.store(:local, first_draft_key, draft)
  tab.reload()
  expect tab.count(css(".scar")) == 1 and tab.is_visible("Given up by Applemere, column 1, row 4")
}

test "a tab that's only looked at doesn't undo another tab's fit" {
  idle = open_tab("/?wedding=1")
  busy = open_tab("/?wedding=1")
  make_the_match(busy)
  idle.click("Ask for a hint")
  idle.visit("/?wedding=2")
  busy.reload()
  expect gauges(busy) == ["17 steps", "17 steps"]
}

const save_failed = "Your changes couldn't be saved on this device."

test "a docking that can't be saved leaves the draft, until one can" {
  tab = open_tab("/?wedding=1")
  has_short_dance = each(false, true)
  if has_short_dance {
    press_keys(tab, "left left d")
    tab.reload()
    expect tab.is_visible("Back to my best, of 1 step")
  }

  make_the_match(tab)
  tab.set_storage_full(true)
  tab.click("Dock and dance")
  expect tab.is_visible(save_failed)
  tab.reload()
  expect gauges(tab)[0] == "17 steps" and visitor_stance(tab) == (4, 2, 0.0)
  expect allowances(tab) == all_spent

  tab.set_storage_full(false)
  tab.click("Dock and dance")
  expect not tab.is_visible(save_failed)
  tab.reload()
  expect tab.is_visible("Back to my best, of 17 steps") and visitor_stance(tab) == (8, 3, 120.0)
}

// The first wedding's dance, as the next visit would find it.
fn steps_saved(tab: BrowserTab) -> Int {
  album = Album.from_saved(tab.stored(:local, album_key) else "") else return 0
  album.dance_at(Wedding(1))?.steps() else 0
}

// Docks the first wedding for 1 step, 3, or 17, and then undoes it all.
fn dock_and_check_the_draft(tab: BrowserTab, steps: Int, is_full: Bool = false) {
  match steps {
    1 => press_keys(tab, "left left")
    3 => make_a_poor_match(tab)
    else => make_the_match(tab)
  }

  draft = tab.stored(:local, first_draft_key)
  expect draft is not none and gauges(tab)[0] == steps.with_noun("step", "steps")
  tab.set_storage_full(is_full)
  tab.press("d")
  expect is_full or steps_saved(tab) >= steps
  expect tab.stored(:local, first_draft_key) == if steps_saved(tab) >= steps { none } else { draft }

  tab.set_storage_full(false)
  undock(tab)
  while tab.is_enabled("Undo") { tab.press("ctrl+z") }
}

// A dance that couldn't be saved stays in the page's own album, which mustn't be taken for saved.
test "docking removes the draft just when the saved album has a dance that's as long" {
  set_time_limit(2m)
  tab = open_tab("/?wedding=1")
  draw_fewer_frames(tab, per_second: 2)
  turn_music_off(tab)
  dock_and_check_the_draft(tab, 3, is_full: each(true, false))
  dock_and_check_the_draft(tab, each(1, 3, 17), is_full: each(true, false))
}

test "a docking that couldn't be saved is saved by the next, which removes the draft" {
  tab = open_tab("/?wedding=1")
  make_the_match(tab)
  tab.set_storage_full(true)
  for _ in 0..2 { dock_and_undock(tab) }
  expect steps_saved(tab) == 0
  tab.set_storage_full(false)
  tab.press("d")
  expect steps_saved(tab) == 17 and tab.stored(:local, first_draft_key) is none
}
