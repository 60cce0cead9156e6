import test_tabs { css, open_tab }
import ./player {
  all_spent, allowances, draw_fewer_frames, make_the_match, numbers_of, point_at, press_keys,
  visitor_stance,
}

with test_tabs

test "the arrow keys slide the visitor, and north and south keep to one column" {
  tab = open_tab("/")
  expect visitor_stance(tab) == (8, 3, 120.0)
  press_keys(tab, "left left right")
  expect visitor_stance(tab) == (7, 3, 120.0)
  press_keys(tab, "up up")
  expect visitor_stance(tab) == (8, 1, 120.0)
  press_keys(tab, "down up down down down down")
  expect visitor_stance(tab) == (6, 5, 120.0)
}

test "the buttons and the keys turn the visitor in place" {
  tab = open_tab("/")
  tab.click("Turn right")
  expect visitor_stance(tab) == (8, 3, 180.0)
  tab.click("Turn left")
  press_keys(tab, "q q q q e")
  expect visitor_stance(tab) == (8, 3, 300.0)
}

test "the wheel turns the visitor once for a burst" {
  tab = open_tab("/")
  for _ in 0..3 { tab.scroll_by(css(".realms"), 0, 100) }
  expect visitor_stance(tab) == (8, 3, 180.0)
}

test "the visitor can't be sent out of sight" {
  tab = open_tab("/")
  for _ in 0..30 { tab.press("right") }
  expect visitor_stance(tab) == (24, 3, 120.0)
}

test "a drag follows the pointer, and is undone as one step" {
  tab = open_tab("/")
  expect tab.is_disabled("Undo")
  point_at(tab, 8, 3)
  tab.pointer_down()
  point_at(tab, 7, 5)
  tab.press("e")
  point_at(tab, 5, 4)
  tab.pointer_up()
  expect visitor_stance(tab) == (5, 4, 180.0)

  tab.click("Undo")
  expect visitor_stance(tab) == (8, 3, 120.0) and tab.is_disabled("Undo")
}

test "a drag can begin at the top of the sky" {
  tab = open_tab("/")
  expect visitor_stance(tab) == (8, 3, 120.0)
  tab.point_at(css(".stage"), 40.0, 30.0)
  tab.pointer_down()
  tab.point_at(css(".stage"), 200.0, 30.0)
  tab.pointer_up()
  expect visitor_stance(tab) == (11, 3, 120.0)
}

test "every corner, side and the middle of the sky takes a drag, on a desk or a phone" {
  set_time_limit(120s)
  tab = open_tab("/")
  draw_fewer_frames(tab)
  (width, height) = each((1280, 800), (360, 700))
  tab.resize(width, height)
  sky = tab.bounding_box(css(".stage"))
  var dead = List<(F64, F64)>()
  for x in [2.0, sky.width / 2.0, sky.width - 2.0] {
    for y in [2.0, sky.height / 2.0, sky.height - 2.0] {
      tab.point_at(css(".stage"), x, y)
      tab.pointer_down()
      tab.point_at(css(".stage"), sky.width / 4.0, sky.height / 4.0)
      tab.pointer_up()
      if tab.is_enabled("Undo") { tab.click("Undo") } else { dead.push((x, y)) }
    }
  }

  expect dead == []
}

test "Escape drops a drag, and the pointer then moves nothing" {
  tab = open_tab("/")
  point_at(tab, 8, 3)
  tab.pointer_down()
  point_at(tab, 7, 5)
  tab.press("escape")
  point_at(tab, 5, 4)
  tab.pointer_up()
  expect visitor_stance(tab) == (8, 3, 120.0) and tab.is_disabled("Undo")
}

test "a touch that's interrupted puts the visitor back" {
  tab = open_tab("/")
  tab.finger_down(css(".realms"), 300.0, 90.0)
  tab.finger_move(css(".realms"), 230.0, 90.0)
  expect visitor_stance(tab) == (6, 3, 120.0)
  tab.cancel_touch()
  expect visitor_stance(tab) == (8, 3, 120.0) and tab.is_disabled("Undo")
}

test "a pinch zooms without steering, until the visitor next moves" {
  tab = open_tab("/")
  expect visitor_stance(tab) == (8, 3, 120.0)
  wide = numbers_of(tab, ".realms", "viewBox")[2]
  tab.finger_down(css(".realms"), 150.0, 90.0)
  tab.finger_down(css(".realms"), 250.0, 90.0, finger: 2)
  tab.finger_move(css(".realms"), 50.0, 90.0)
  tab.finger_up()
  tab.finger_up(finger: 2)
  expect visitor_stance(tab) == (8, 3, 120.0)
  expect numbers_of(tab, ".realms", "viewBox")[2] < wide * 0.75

  tab.press("right")
  expect visitor_stance(tab) == (9, 3, 120.0)
  expect numbers_of(tab, ".realms", "viewBox")[2] > wide * 0.9
}

test "docking or undoing in the middle of a drag ends the drag" {
  tab = open_tab("/")
  make_the_match(tab)
  point_at(tab, 4, 2)
  tab.pointer_down()
  tab.press(each("d", "ctrl+z"))
  point_at(tab, 6, 2)
  tab.pointer_up()
  expect visitor_stance(tab) == (4, 2, 0.0)
  expect allowances(tab) == all_spent
}
