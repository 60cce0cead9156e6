import random
import test_tabs { BrowserTab, css, open_tab }
import ./player {
  all_spent, allowances, choose_entry, dock_and_undock, draw_fewer_frames, fill_the_notebook,
  gauges, make_a_poor_match, make_the_match, numbers_in, open_wedding_2_from_the_album, point_at,
  turn_music_off, visitor_stance, worths,
}

with test_tabs

type Move =
  | left
  | right
  | up
  | down
  | turn
  | tap
  | undo
  | dock
  | undock
  | restore
  | my_best
  | reload

fn click_if_offered(tab: BrowserTab, label: Str) {
  if tab.is_visible(label) and tab.is_enabled(label) { tab.click(label) }
}

fn stretch_shown(tab: BrowserTab) -> Int {
  gauges(tab)[0].cut(' ').0.to_int() else panic("the gauge begins with a number")
}

fn make(tab: BrowserTab, move: Move) {
  match move {
    :left | :right | :up | :down => tab.press(move.name)
    :turn => tab.press("e")
    :tap => if tab.count(css(".spot")) > 0 {
      tab.press_in(css(".spot:nth-child(1 of .spot)"), "enter")
    }
    :undo => tab.press("ctrl+z")
    :dock => tab.press("d")
    :undock => click_if_offered(tab, "Undock and try again")
    :restore => click_if_offered(tab, "Restore land")
    :my_best => for label in tab.texts(css(".outcome .ghost")) { click_if_offered(tab, label) }
    :reload => tab.reload()
  }
}

// Docks and undocks. That may lengthen the stretch and refund land, but never the reverse.
fn stretch_with_land_back(tab: BrowserTab) -> Int {
  (before, spare) = (stretch_shown(tab), allowances(tab).map(text => numbers_in(text)[0]))
  dock_and_undock(tab)
  for i, text in allowances(tab) { expect numbers_in(text)[0] >= spare[i] }
  expect stretch_shown(tab) >= before
  stretch_shown(tab)
}

// Random clicks seldom bring the realms together, so these games begin with them in place.
test "the album ends up with the longest dance of a random game" {
  set_time_limit(2m)
  var rng = random.new(each(0..6))
  moves = List.filled_by(30, _ => Move.all[rng.below(Move.all.size)])
  tab = open_tab("/?wedding=1")
  turn_music_off(tab)
  each(make_the_match(tab), make_a_poor_match(tab))
  var longest = 0
  for move in [Move.dock, :undo] + moves + [Move.dock] {
    if move == :dock and tab.is_visible("Dock and dance") and tab.is_enabled("Dock and dance") {
      longest = max(longest, stretch_with_land_back(tab))
    }

    make(tab, move)
  }

  tab.click("Album")
  expect tab.texts(css(".result"))[0] == "{longest} of 17 steps"
}

// All that shows of how the realms are arranged.
fn arrangement(tab: BrowserTab) -> ((Int, Int, F64), List<Text?>, List<Text>) {
  fields = ["home", "visitor"].map(family => tab.attribute(css(".{family} .grass"), "d"))
  (visitor_stance(tab), fields, allowances(tab) + gauges(tab))
}

type Absence = reload | another_wedding | another_visit

fn go_and_return(tab: BrowserTab, absence: Absence) {
  match absence {
    :reload => tab.reload()
    :another_wedding => {
      open_wedding_2_from_the_album(tab)
      tab.press("e")
      tab.back()
    }
    :another_visit => {
      tab.visit("/?wedding=2")
      tab.visit("/?wedding=1")
    }
  }
}

test "whatever the last move was, a wedding that's left is found as it was, unless it was docked" {
  set_time_limit(2m)
  last = each(Move.all)
  var rng = random.new(Int(last))
  tab = open_tab("/?wedding=1")
  draw_fewer_frames(tab)
  turn_music_off(tab)
  opening = arrangement(tab)
  make_the_match(tab)
  for move in List.filled_by(4, _ => Move.all[rng.below(Move.all.size)]) + [last] {
    make(tab, move)
  }

  expected = if tab.is_visible("Dock and dance") { arrangement(tab) } else { opening }
  go_and_return(tab, Absence.all[Int(last) % Absence.all.size])
  expect arrangement(tab) == expected
}

test "docking or undoing in the middle of a drag ends the drag" {
  tab = open_tab("/")
  make_the_match(tab)
  point_at(tab, 4, 2)
  tab.pointer_down()
  tab.press(each("d", "ctrl+z"))
  point_at(tab, 6, 2)
  tab.pointer_up()
  expect visitor_stance(tab) == (4, 2, 0.0)
  expect allowances(tab) == all_spent
}

test "in a random game, an entry gives realms that can dock, with the figures that it shows" {
  set_time_limit(2m)
  var rng = random.new(each(0..4))
  tab = open_tab("/?wedding=1")
  draw_fewer_frames(tab)
  turn_music_off(tab)
  fill_the_notebook(tab)
  for _ in 0..12 {
    for _ in 0..3 { make(tab, Move.all[rng.below(Move.all.size)]) }
    if not tab.is_visible("Dock and dance") { make(tab, :undo) }
    tab.press("s")
    listed = worths(tab)
    expect listed.size == 5 and every i in 1..5 { listed[i - 1] >= listed[i] }

    i = rng.below(5)
    lost = numbers_in(tab.texts(css(".losses"))[i])
    choose_entry(tab, i + 1)
    expect tab.is_enabled("Dock and dance") and F64(stretch_shown(tab)) == listed[i]
    expect ["home", "visitor"].map(family => F64(tab.count(css(".scar.{family}")))) == lost
    expect tab.count(css(".entry[aria-current]")) == 1 and worths(tab) == listed
  }
}
