// Presses in the sky: drags, pinches, which presses are taps, and the mouse's outline.
import test_tabs { BoundingBox, BrowserTab, css, open_tab, wait }
import ./player {
  all_spent, allowances, dock_and_undock, draw_fewer_frames, fly_to_the_fit, gauges, given_up, hold,
  make_the_match, numbers_of, open_wedding_2_from_the_album, point_at, press_keys, tap_at,
  turn_music_off, untouched, visitor_stance,
}
import ./scene/paths { tile_path }

with test_tabs

test "a drag follows the pointer, and is undone as one step" {
  tab = open_tab("/")
  expect tab.is_disabled("Undo")
  point_at(tab, 8, 3)
  tab.pointer_down()
  point_at(tab, 7, 5)
  tab.press("e")
  point_at(tab, 5, 4)
  tab.pointer_up()
  expect visitor_stance(tab) == (5, 4, 180.0)

  tab.click("Undo")
  expect visitor_stance(tab) == (8, 3, 120.0) and tab.is_disabled("Undo")
}

test "a drag can begin at the top of the sky" {
  tab = open_tab("/")
  expect visitor_stance(tab) == (8, 3, 120.0)
  tab.point_at(css(".stage"), 40.0, 30.0)
  tab.pointer_down()
  tab.point_at(css(".stage"), 200.0, 30.0)
  tab.pointer_up()
  expect visitor_stance(tab) == (11, 3, 120.0)
}

test "every corner, side and the middle of the sky takes a drag, on a desk or a phone" {
  set_time_limit(120s)
  tab = open_tab("/")
  draw_fewer_frames(tab)
  (width, height) = each((1280, 800), (360, 700))
  tab.resize(width, height)
  sky = tab.bounding_box(css(".stage"))
  var dead = List<(F64, F64)>()
  for x in [2.0, sky.width / 2.0, sky.width - 2.0] {
    for y in [2.0, sky.height / 2.0, sky.height - 2.0] {
      tab.point_at(css(".stage"), x, y)
      tab.pointer_down()
      tab.point_at(css(".stage"), sky.width / 4.0, sky.height / 4.0)
      tab.pointer_up()
      if tab.is_enabled("Undo") { tab.click("Undo") } else { dead.push((x, y)) }
    }
  }

  expect dead == []
}

test "Escape drops a drag, and the pointer then moves nothing" {
  tab = open_tab("/")
  point_at(tab, 8, 3)
  tab.pointer_down()
  point_at(tab, 7, 5)
  tab.press("escape")
  point_at(tab, 5, 4)
  tab.pointer_up()
  expect visitor_stance(tab) == (8, 3, 120.0) and tab.is_disabled("Undo")
}

test "docking or undoing in the middle of a drag ends the drag" {
  tab = open_tab("/")
  make_the_match(tab)
  point_at(tab, 4, 2)
  tab.pointer_down()
  tab.press(each("d", "ctrl+z"))
  point_at(tab, 6, 2)
  tab.pointer_up()
  expect visitor_stance(tab) == (4, 2, 0.0)
  expect allowances(tab) == all_spent
}

test "a touch that's interrupted puts the visitor back" {
  tab = open_tab("/")
  tab.finger_down(css(".realms"), 300.0, 90.0)
  tab.finger_move(css(".realms"), 230.0, 90.0)
  expect visitor_stance(tab) == (6, 3, 120.0)
  tab.cancel_touch()
  expect visitor_stance(tab) == (8, 3, 120.0) and tab.is_disabled("Undo")
}

test "a pinch zooms without steering, until the visitor next moves" {
  tab = open_tab("/")
  expect visitor_stance(tab) == (8, 3, 120.0)
  wide = numbers_of(tab, ".realms", "viewBox")[2]
  tab.finger_down(css(".realms"), 150.0, 90.0)
  tab.finger_down(css(".realms"), 250.0, 90.0, finger: 2)
  tab.finger_move(css(".realms"), 50.0, 90.0)
  tab.finger_up()
  tab.finger_up(finger: 2)
  expect visitor_stance(tab) == (8, 3, 120.0)
  expect numbers_of(tab, ".realms", "viewBox")[2] < wide * 0.75

  tab.press("right")
  expect visitor_stance(tab) == (9, 3, 120.0)
  expect numbers_of(tab, ".realms", "viewBox")[2] > wide * 0.9
}

test "a finger that just misses a small overlap still shaves it" {
  tab = open_tab("/")
  fly_to_the_fit(tab)
  tab.resize(320, 600)
  wait(2s)

  // The overlap's center is at (138.6, 60), and its eastern side at 155.9.
  tab.finger_down(css(".realms"), 159.0, 60.0)
  tab.finger_up()
  expect tab.count(css(".overlap")) == 1
}

test "a finger on the very middle of a tile shaves it, even beside one that's been shaved" {
  tab = open_tab("/?wedding=12")
  tab.resize(360, 700)
  tap_at(tab, -3, 4)
  expect tab.count(css(".scar")) == 1

  // This is the center of (-2, 3).
  tab.finger_down(css(".realms"), -17.3, 90.0)
  tab.finger_up()
  expect tab.count(css(".scar")) == 2
}

fn middle_of(box: BoundingBox) -> Point {
  Point { x: box.x + box.width / 2.0, y: box.y + box.height / 2.0 }
}

// A test can only right-click the middle of an element, so two fingers first pan the tile there.
fn right_click_at(tab: BrowserTab, q: Int, r: Int) {
  point_at(tab, q, r)
  tile = middle_of(tab.bounding_box(css(".hovered")))
  middle = middle_of(tab.bounding_box(css(".realms")))
  beyond = tile.toward(middle, 2.0)
  tab.finger_down(css("html"), tile.x, tile.y)
  tab.finger_down(css("html"), middle.x, middle.y, finger: 2)
  tab.finger_move(css("html"), beyond.x, beyond.y, finger: 2)
  tab.finger_move(css("html"), middle.x, middle.y)
  tab.finger_up()
  tab.finger_up(finger: 2)
  tab.hover(css(".realms"))
  expect outlined_tile(tab) == Hex { q, r }
  tab.right_click(css(".realms"))
}

type NoTap = right_click | escaped_press | two_fingers

test "a right click, a press that Escape ends, and two fingers at once are no taps" {
  tab = open_tab("/?wedding=1")
  draw_fewer_frames(tab)
  wait(2s)
  match each(NoTap.all) {
    :right_click => right_click_at(tab, 1, 0)
    :escaped_press => {
      hold(tab, 1, 0)
      tab.press("escape")
      tab.pointer_up()
    }
    :two_fingers => {
      // These are the centers of (1, 0) and (2, 0).
      tab.finger_down(css(".realms"), 34.6, 0.0)
      tab.finger_down(css(".realms"), 69.3, 0.0, finger: 2)
      tab.finger_up()
      tab.finger_up(finger: 2)
    }
  }

  expect allowances(tab) == untouched and tab.is_disabled("Undo")
  tap_at(tab, 1, 0)
  expect given_up(tab, "Applemere") == "(1, 0)"
}

test "turning the visitor while it's held shaves nothing" {
  tab = open_tab("/?wedding=1")
  draw_fewer_frames(tab)
  press_keys(tab, "q q q up left left left left")
  hold(tab, 6, 2)
  each(tab.press("e"), tab.scroll_by(css(".realms"), 0, 100))
  tab.pointer_up()
  expect visitor_stance(tab) == (4, 2, 0.0) and allowances(tab) == untouched
  tap_at(tab, 3, 2)
  tap_at(tab, 1, 4)
  expect gauges(tab)[0] == "17 steps"
}

// Every way to move the visitor without moving the pointer.
type Flight = left | right | up | down | q | e | wheel_up | wheel_down | button | my_best

fn fly(tab: BrowserTab, flight: Flight) {
  match flight {
    :left | :right | :up | :down | :q | :e => tab.press(flight.name)
    :wheel_up => tab.scroll_by(css(".realms"), 0, -100)
    :wheel_down => tab.scroll_by(css(".realms"), 0, 100)
    :button => tab.press_in("Turn left", "enter")
    :my_best => tab.press_in("Back to my best, of 1 step", "enter")
  }

  wait(250ms)  // The wheel rests after each turn.
}

table Flight.back(self) -> Flight {
  :left         => :right
  :right        => :left
  :up           => :down
  :down         => :up
  :q or :button => :e
  :e            => :q
  :wheel_up     => :wheel_down
  :wheel_down   => :wheel_up
  :my_best      => :right
}

// The pressed tile is the home realm's, so that it could be shaved wherever the visitor goes.
test "a press is no tap if the visitor moves meanwhile, by any means, even if it comes back" {
  set_time_limit(2m)
  tab = open_tab("/?wedding=1")
  draw_fewer_frames(tab)
  turn_music_off(tab)
  press_keys(tab, "left left")
  dock_and_undock(tab)
  tab.press("right")
  flight = each(Flight.all)
  start = visitor_stance(tab)
  for comes_back in [true, false] {
    hold(tab, 1, 0)
    fly(tab, flight)
    expect visitor_stance(tab) != start
    if comes_back { fly(tab, flight.back()) }
    tab.pointer_up()
    expect allowances(tab) == untouched and (visitor_stance(tab) == start) == comes_back
  }

  // Keys that don't move it leave the next press a tap.
  hold(tab, 1, 0)
  press_keys(tab, "s h")
  tab.pointer_up()
  expect tab.is_visible("Given up by Applemere, column 1, row 0")
}

// The tile that has the mouse's outline.
fn outlined_tile(tab: BrowserTab) -> Hex? {
  if tab.count(css(".hovered")) == 0 { return none }
  path = tab.attribute(css(".hovered"), "d")
  for r in -6..=14 {
    for q in -6..=14 {
      if path == tile_path(Hex { q, r }, 0.95) { return Hex { q, r } }
    }
  }

  panic("it's on no tile")
}

test "the outline stays under a resting mouse as the view moves" {
  tab = open_tab("/?wedding=1")
  draw_fewer_frames(tab)
  wait(2s)
  point_at(tab, 3, 0)
  expect outlined_tile(tab) == Hex { q: 3, r: 0 }
  fly_to_the_fit(tab)
  wait(2s)
  expect outlined_tile(tab) == Hex { q: 1, r: 0 }
  tab.pointer_down()
  tab.pointer_up()
  expect tab.is_visible("Given up by Applemere, column 1, row 0")
}

// What can change the place under a mouse that keeps still.
type Upset = slide | zoom_out | undo | undock | resize | scroll | another_wedding

fn rest_and_upset(tab: BrowserTab, upset: Upset) -> BoundingBox {
  match upset {
    :undo => fly_to_the_fit(tab)
    :undock => press_keys(tab, "left left")
    :scroll => tab.resize(500, 330)
    :another_wedding => open_wedding_2_from_the_album(tab)
    else => {}
  }

  wait(2s)
  point_at(tab, if upset == :another_wedding { 0 } else { 3 }, 0)
  mouse = middle_of(tab.bounding_box(css(".hovered")))
  match upset {
    :slide => fly_to_the_fit(tab)
    :zoom_out => press_keys(tab, "left ".repeat(16))
    :undo => press_keys(tab, "ctrl+z ".repeat(4))
    :undock => dock_and_undock(tab)
    :resize => tab.resize(1100, 800)
    :scroll => tab.focus("Ask for a hint")
    :another_wedding => tab.back()
  }

  BoundingBox { x: mouse.x, y: mouse.y, width: 1.0, height: 1.0 }
}

// Lets go, and expects that nothing was shaved but what these outlines were on.
fn release_on(tab: BrowserTab, outlines: [Hex?]) {
  tab.pointer_up()
  for place in outlines.filter_map(outline => outline) {
    expect tab.count(css(".scar")) == 0
      or tab.count(css(".spot[aria-label^=Given][aria-label$='column {place.q}, row {place.r}']"))
        == 1
  }
}

test "whatever moves under a resting mouse, an outline is under it, and a click shaves no other" {
  set_time_limit(2m)
  tab = open_tab("/?wedding=1")
  draw_fewer_frames(tab)
  turn_music_off(tab)
  mouse = rest_and_upset(tab, each(Upset.all))
  for _ in 0..5 {
    wait(200ms)
    expect outlined_tile(tab) is none or tab.bounding_box(css(".hovered")).overlaps(mouse)
  }

  before = outlined_tile(tab)
  tab.pointer_down()
  release_on(tab, [before, outlined_tile(tab)])
}

test "a click shaves the outlined tile, though the mouse or the view slips before it's let go" {
  tab = open_tab("/?wedding=1")
  draw_fewer_frames(tab)
  wait(2s)

  // (3, 0) and (2, 0) meet where x is 86.6.
  tab.point_at(css(".realms"), 87.5, 0.0)
  is_view_moving = each(false, true)
  if is_view_moving { fly_to_the_fit(tab) }
  before = outlined_tile(tab)
  tab.pointer_down()
  if is_view_moving { wait(2s) } else { tab.point_at(css(".realms"), 85.5, 0.0) }
  expect before is not none and outlined_tile(tab) == before
  release_on(tab, [before])
  expect tab.count(css(".scar")) == 1
}

test "there's no outline during a press that's no longer a tap" {
  tab = open_tab("/?wedding=1")
  draw_fewer_frames(tab)
  hold(tab, 1, 0)
  expect outlined_tile(tab) == Hex { q: 1, r: 0 }
  each(tab.press("e"), point_at(tab, 2, 0), tab.finger_down(css(".stage"), 150.0, 300.0))
  expect outlined_tile(tab) is none
}
