// These read the picture back, and compare it with places that were worked out by hand.
import test_tabs { BrowserTab, css, open_tab, wait }
import ./player { ends_of, make_a_poor_match, make_the_match, numbers_of, tap_at }
import ./scene/plane { Point, tile_under }

with test_tabs

// The place in the sky that a path goes round, or to which a transform moves things.
fn place_of(tab: BrowserTab, selector: Str, attribute: Str) -> (Int, Int) {
  numbers = numbers_of(tab, selector, attribute)
  var total = Point {}
  for pair in numbers.chunks(2) { total += Point { x: pair[0], y: pair[1] } }
  tile = tile_under(total / F64(numbers.size / 2))
  (tile.q, tile.r)
}

fn tiles_drawn(tab: BrowserTab, family: Str) -> Int {
  [0, 1, 2].sum(shade => {
    path = tab.attribute(css(".ground.{family} .shade-{shade}"), "d") else ""
    path.bytes.count(byte => byte == 'M')
  })
}

test "each realm is drawn with the land that it has left" {
  tab = open_tab("/")
  expect (tiles_drawn(tab, "home"), tiles_drawn(tab, "visitor")) == (23, 20)
  make_the_match(tab)
  expect (tiles_drawn(tab, "home"), tiles_drawn(tab, "visitor")) == (22, 19)
}

test "a turned realm's landmarks are drawn, and protected, where they stand" {
  tab = open_tab("/")
  wait(2s)
  expect place_of(tab, ".landmark.visitor:has(.stone)", "transform") == (9, 0)
  expect place_of(tab, ".roofs.visitor", "transform") == (9, 0)
  expect place_of(tab, ".landmark.visitor:has(.leaves)", "transform") == (8, 4)

  tap_at(tab, 8, 4)
  expect tab.is_visible("Heatherhigh will never give up its orchard.")
  expect place_of(tab, ".protected", "d") == (8, 4)
}

test "the scored stretch is gold, and the other contact is white" {
  tab = open_tab("/")
  make_a_poor_match(tab)

  // The gold goes round the west of the visitor's tower, and the white round the home orchard.
  expect ends_of(tab, ".seam") == ("138.6 100.0", "138.6 140.0")
  expect tab.attribute(css(".contacts"), "d") == "M155.9 50.0L155.9 70.0M138.6 40.0L155.9 50.0"
}

test "the bars and the light on the seam keep pace with the dance" {
  tab = open_tab("/")
  make_the_match(tab)
  tab.press("d")
  wait(2100ms)
  expect numbers_of(tab, ".yours .bar span", "style") == [52.0]
  expect numbers_of(tab, ".best .bar span", "style") == [100.0]
  expect numbers_of(tab, ".glow-2", "stroke-dasharray").map(steps => steps.floor()) == [9.0, 17.0]
}
