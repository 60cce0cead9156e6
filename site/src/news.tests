// How long a finding, and what's said of a tap, stay on the page.
import test_tabs { BrowserTab, css, open_blank_tab, open_tab }
import ./player {
  best_finding, dock_and_undock, draw_fewer_frames, finding, fly_to_the_fit, herald, hold,
  make_the_match, numbers_of, point_at, press_keys, tap_at, visitor_stance,
}

with test_tabs

const refusal = "Applemere will never give up its tower."

test "a finding goes at the next move of any kind" {
  tab = open_tab("/")
  make_the_match(tab)
  tab.press("s")
  expect finding(tab) == best_finding
  each(
    press_keys(tab, "left right"),
    tab.press("e"),
    tab.press("ctrl+z"),
    dock_and_undock(tab),
    tab.click("Restore land"),
    tab.press_in("Given up by Applemere, column 1, row 4", "enter"),
  )
  expect finding(tab) == ""
}

test "a finding outlasts a hint, a refused tap and a drag that went nowhere" {
  tab = open_tab("/")
  fly_to_the_fit(tab)
  tab.press("s")
  tap_at(tab, 1, 1)
  expect herald(tab).starts_with("Applemere will never give up its tower. {best_finding}")
  tab.pointer_down()
  tab.press("escape")
  tab.pointer_up()
  tab.press("h")
  expect finding(tab) == best_finding
}

// With one finger down already, puts down a second, spreads them and lifts both.
fn finish_pinch(tab: BrowserTab) {
  wide = numbers_of(tab, ".realms", "viewBox")[2]
  tab.finger_down(css(".stage"), 250.0, 300.0, finger: 2)
  tab.finger_move(css(".stage"), 290.0, 300.0, finger: 2)
  tab.finger_up()
  tab.finger_up(finger: 2)
  expect numbers_of(tab, ".realms", "viewBox")[2] < wide
}

test "a finding outlasts a pinch whose first finger slid the visitor" {
  tab = open_blank_tab()
  tab.add_touch_screen()
  tab.resize(390, 800)
  tab.visit("/?wedding=12")
  draw_fewer_frames(tab)
  start = visitor_stance(tab)
  tab.tap("Survey this fit")
  tab.finger_down(css(".stage"), 150.0, 300.0)
  tab.finger_move(css(".stage"), 100.0, 300.0)
  expect visitor_stance(tab) != start
  finish_pinch(tab)
  expect visitor_stance(tab) == start and tab.is_disabled("Undo")
  expect finding(tab) == "The realms don't touch, so this fit has no worth."
}

test "a refusal outlasts a pinch, and a finding is only hidden by a drag that's cancelled" {
  tab = open_tab("/?wedding=1")
  draw_fewer_frames(tab)
  tap_at(tab, 1, 1)
  tab.finger_down(css(".stage"), 150.0, 300.0)
  finish_pinch(tab)
  expect herald(tab).starts_with(refusal)

  press_keys(tab, "left left s")
  expect finding(tab).starts_with("This fit is worth 1 step.")
  hold(tab, 6, 3)
  point_at(tab, 8, 3)
  expect visitor_stance(tab) == (8, 3, 120.0) and finding(tab) == ""
  tab.press("escape")
  expect finding(tab).starts_with("This fit is worth 1 step.")
  tab.pointer_up()
  expect finding(tab).starts_with("This fit is worth 1 step.")
}

type NoMove =
  | pinch
  | sliding_pinch
  | interrupted_touch
  | escaped_drag
  | undone_drag
  | drag_and_back
  | turn_and_back
  | tap_on_the_sky
  | undo_of_nothing
  | refused_docking
  | hint

fn drag_away(tab: BrowserTab) {
  point_at(tab, 8, 3)
  tab.pointer_down()
  point_at(tab, 6, 3)
  expect finding(tab) == "" and tab.count(css(".refused, .protected")) == 0
}

fn slide_a_finger(tab: BrowserTab) {
  tab.finger_down(css(".stage"), 150.0, 300.0)
  tab.finger_move(css(".stage"), 50.0, 300.0)
  expect finding(tab) == ""
}

fn make(tab: BrowserTab, no_move: NoMove) {
  match no_move {
    :pinch | :sliding_pinch => {
      if no_move == :pinch {
        tab.finger_down(css(".stage"), 150.0, 300.0)
      } else {
        slide_a_finger(tab)
      }

      finish_pinch(tab)
    }
    :interrupted_touch => {
      slide_a_finger(tab)
      tab.cancel_touch()
    }
    :escaped_drag | :undone_drag => {
      drag_away(tab)
      tab.press(if no_move == :escaped_drag { "escape" } else { "ctrl+z" })
      tab.pointer_up()
    }
    :drag_and_back => {
      drag_away(tab)
      point_at(tab, 8, 3)
      tab.pointer_up()
    }
    :turn_and_back => {
      tab.pointer_down()
      press_keys(tab, "e q")
      tab.pointer_up()
    }
    :tap_on_the_sky => tap_at(tab, 4, 5)
    :undo_of_nothing => tab.press("ctrl+z")
    :refused_docking => tab.press("d")
    :hint => tab.press("h")
  }
}

// Returns all that's then said.
fn survey_and_be_refused(tab: BrowserTab) -> Text {
  draw_fewer_frames(tab)
  tab.press("s")
  tap_at(tab, 1, 1)
  expect herald(tab).starts_with("{refusal} The realms don't touch")
  herald(tab)
}

test "whatever leaves nothing to undo leaves a refusal and a finding as they were" {
  set_time_limit(2m)
  tab = open_tab("/?wedding=1")
  said = survey_and_be_refused(tab)
  make(tab, each(NoMove.all))
  expect tab.is_disabled("Undo") and herald(tab) == said and tab.count(css(".protected")) == 1
}

test "a drag that changes the fit is a move, and no later drag or undo brings the words back" {
  tab = open_tab("/?wedding=1")
  _ = survey_and_be_refused(tab)
  drag_away(tab)
  tab.pointer_up()
  if each(true, false) {
    tab.pointer_down()
    point_at(tab, 8, 3)
    tab.pointer_up()
  } else {
    tab.press("ctrl+z")
  }

  expect visitor_stance(tab) == (8, 3, 120.0) and herald(tab).starts_with("Drag Heatherhigh")
}

test "a cancelled drag takes back what was said of a cut that the keys made during it" {
  tab = open_tab("/?wedding=1")
  draw_fewer_frames(tab)
  fly_to_the_fit(tab)
  tab.press("s")
  said = herald(tab)
  hold(tab, 4, 2)
  tab.press_in("Overlap, column 1, row 4", "enter")
  expect herald(tab).starts_with("Applemere gives up 1 tile. 1 tile overlaps.")
  tab.press("escape")
  expect herald(tab) == said
}
