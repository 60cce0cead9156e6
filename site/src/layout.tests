// The layout, in windows of many sizes.
import test_tabs { BoundingBox, BrowserTab, css, open_tab, wait }
import ./player { draw_fewer_frames, fill_the_notebook, gauges }

with test_tabs

test "the page fits a phone, either way up" {
  tab = open_tab("/?wedding=12")
  (width, height) = each((360, 700), (844, 390))
  tab.resize(width, height)
  dock = tab.bounding_box("Dock and dance")
  expect not tab.overflows_horizontally(css("html")) and dock.y + dock.height <= F64(height)
  expect not tab.bounding_box(css(".stage")).overlaps(tab.bounding_box(css(".panel")))
}

test "on a phone, a full notebook takes nothing from the sky, and opens over it" {
  tab = open_tab("/")
  fill_the_notebook(tab)
  tab.resize(390, 800)

  // These are the sizes that they'd have with no notebook on the page.
  (sky, realms) = (tab.bounding_box(css(".stage")), tab.bounding_box(css(".realms")))
  expect sky.width == 390.0 and sky.height >= 566.7 and realms.height >= 458.0

  tab.click("Notebook, 5 of 5")
  expect tab.texts(css("dialog .worth")) == ["9 steps", "9 steps", "7 steps", "6 steps", "4 steps"]
  window = BoundingBox { x: 0.0, y: 0.0, width: 390.0, height: 800.0 }
  wait(1s)
  expect tab.bounding_boxes(css("dialog button")).all(box => is_inside(box, window))
  tab.click("Strike out entry 1, of 9 steps")
  tab.click(css("dialog .worth", text: "6 steps"))
  expect tab.count(css("dialog")) == 0 and gauges(tab)[0] == "6 steps"
  expect tab.is_focused("Notebook, 4 of 5")
}

test "there's room for the Dock button on half of a phone's screen" {
  tab = open_tab("/")
  tab.resize(360, 370)
  expect tab.bounding_box(css(".panel")).height >= tab.bounding_box("Dock and dance").height
}

// The sizes lie on both sides of each place where the style sheets change the layout, and this
// wedding has the longest names.
test "in a window of any size, nothing is cut off" {
  set_time_limit(120s)
  tab = open_tab("/?wedding=36")
  draw_fewer_frames(tab, per_second: 2)
  var faults = List<Text>()
  for width in [320, 560, 561, 800, 801, 1000, 1001, 1280] {
    for height in [256, 560, 561, 800] {
      tab.resize(width, height)
      faults.append(cut_off(tab).map(part => "{part} at {width} by {height}"))
    }
  }

  expect faults == []
}

// The panel may scroll up and down, so long as a whole button fits in it.
fn cut_off(tab: BrowserTab) -> List<Text> {
  (stage, panel) = (tab.bounding_box(css(".stage")), tab.bounding_box(css(".panel")))
  var parts = List<Text>()
  if not tab.bounding_boxes(css(".helm, .helm button")).all(box => is_inside(box, stage)) {
    parts.push("the helm")
  }

  if tab.overflows_horizontally(css(".helm button")) { parts.push("the helm's words") }
  if tab.bounding_boxes(css(".panel button")).any(button => button.height > panel.height) {
    parts.push("the panel's buttons")
  }

  if tab.overflows_horizontally(css("html, .panel, .family")) { parts.push("the right side") }
  parts
}

fn is_inside(inner: BoundingBox, outer: BoundingBox) -> Bool {
  outer.x <= inner.x
    and inner.x + inner.width <= outer.x + outer.width
    and outer.y <= inner.y
    and inner.y + inner.height <= outer.y + outer.height
}
