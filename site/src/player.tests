// Helpers that play the page as a person would, and read its drawing back.
import test_tabs { BrowserTab, css, role, wait }
import ./rules/hex { Hex }
import ./scene/plane { Point, center_of, tile_under }

pub const album_key = "wedding-islands.album"
pub const first_draft_key = "wedding-islands.draft.1"

// The first wedding's allowances, with nothing shaved and with a tile gone from each realm.
pub const untouched: List<Text> = ["Can spare 1 of 1 tile", "Can spare 1 of 1 tile"]
pub const all_spent: List<Text> = ["Can spare 0 of 1 tile", "Can spare 0 of 1 tile"]

// A wait skips ahead, but still has to draw each frame. With fewer than the usual 60 a second, a
// test that keeps waiting for the view to settle is much quicker.
pub fn draw_fewer_frames(tab: BrowserTab, per_second: Int = 5) { tab.set_frame_rate(per_second) }

// The simulated browser has no sound, so a test that lets a dance play its tune has to be run in
// Chromium, which is much slower.
pub fn turn_music_off(tab: BrowserTab) { tab.click("Music") }

pub fn numbers_in(text: Str) -> List<F64> {
  var spaced = ""
  for byte in text.bytes {
    spaced.push(if byte is '0'..='9' | '.' | '-' { byte } else { ' ' })
  }

  spaced.words().list().map(word => word.to_float() else panic("that isn't a number"))
}

pub fn numbers_of(tab: BrowserTab, selector: Str, attribute: Str) -> List<F64> {
  numbers_in(tab.attribute(css(selector), attribute) else panic("there's no such attribute"))
}

// Where the visitor's middle is drawn, as q and r, and by how many degrees it's turned.
pub fn visitor_stance(tab: BrowserTab) -> (Int, Int, F64) {
  wait(1s)
  [x, y, degrees, ..] =
    numbers_of(tab, ".ground.visitor", "transform") else panic("it has no stance")
  tile = tile_under(Point { x, y })
  (tile.q, tile.r, degrees)
}

// Moves the pointer to the center of a place in the sky.
pub fn point_at(tab: BrowserTab, q: Int, r: Int) {
  point = center_of(Hex { q, r })
  tab.point_at(css(".realms"), point.x, point.y)
}

pub fn press_keys(tab: BrowserTab, keys: Str) {
  for key in keys.words() { tab.press(key) }
}

// Lets the view settle, and then puts the mouse's button down on a place.
pub fn hold(tab: BrowserTab, q: Int, r: Int) {
  wait(2s)
  point_at(tab, q, r)
  tab.pointer_down()
}

pub fn tap_at(tab: BrowserTab, q: Int, r: Int) {
  hold(tab, q, r)
  tab.pointer_up()
}

// Flies the first wedding's visitor from where it starts to where it fits, overlapping by two
// tiles.
pub fn fly_to_the_fit(tab: BrowserTab) { press_keys(tab, "q q up left left left left") }

// What the page says above the realms.
pub fn herald(tab: BrowserTab) -> Text { tab.texts(role(:status)).join(" ") }

// What a survey finds after `fly_to_the_fit`.
pub const best_finding =
  "This fit is worth 17 steps. Applemere would lose 1 tile, and Heatherhigh 1 tile."

// What the last survey found. It's empty once that has gone.
pub fn finding(tab: BrowserTab) -> Text { tab.texts(css(".finding")).join(" ") }

// The worth of each entry in the notebook.
pub fn worths(tab: BrowserTab) -> List<F64> { numbers_in(tab.texts(css(".worth")).join(" ")) }

pub fn choose_entry(tab: BrowserTab, position: Int) {
  tab.click(css(".notebook li:nth-child({position}) .entry"))
}

// Surveys six of the first wedding's fits, which are worth 1, 4, 9, 9, 6 and 7 steps.
pub fn fill_the_notebook(tab: BrowserTab) {
  press_keys(tab, "left left s left s up s down down s down s e up s")
}

pub fn allowances(tab: BrowserTab) -> List<Text> { tab.texts(css(".family p")) }

// The labels of the places that overlap or have been given up, reading from the top.
pub fn spots(tab: BrowserTab) -> List<Text> {
  List.filled_by(tab.count(css(".spot")), i => {
    label = tab.attribute(css(".spot:nth-child({i + 1} of .spot)"), "aria-label")
    label else panic("every spot has a label")
  })
}

// The places that a family has given up, as column and row, reading from the top.
pub fn given_up(tab: BrowserTab, name: Str) -> Text {
  labels = spots(tab).filter(label => label.starts_with("Given up by {name}"))
  labels.map(label => "({numbers_in(label).map(n => n.to_fixed(0)).join(", ")})").join(" ")
}

// The first and the last point of a path.
pub fn ends_of(tab: BrowserTab, selector: Str) -> (Text, Text) {
  numbers = numbers_of(tab, selector, "d")
  last = numbers.size - 1
  (
    Point { x: numbers[0], y: numbers[1] }.svg(),
    Point { x: numbers[last - 1], y: numbers[last] }.svg(),
  )
}

// Lays the first wedding's realms together along their best seam, of 17 steps.
pub fn make_the_match(tab: BrowserTab) {
  fly_to_the_fit(tab)
  tab.press_in("Overlap, column 3, row 2", "enter")
  tab.press_in("Overlap, column 1, row 4", "enter")
}

// Stops one tile east of the fit, where the realms touch in two places, for 3 steps and for 2.
pub fn make_a_poor_match(tab: BrowserTab) { press_keys(tab, "q q up left left left") }

// The player's figure, and then the page's.
pub fn gauges(tab: BrowserTab) -> List<Text> { tab.texts(css(".gauges dd:not(.bar)")) }

pub fn stretch_shown(tab: BrowserTab) -> Int {
  gauges(tab)[0].cut(' ').0.to_int() else panic("the gauge begins with a number")
}

pub fn dock_and_skip(tab: BrowserTab) {
  tab.click("Dock and dance")
  tab.click("Skip to the end")
}

// The key for Undo undocks, even in the middle of the dance, and takes back no move in doing so.
pub fn undock(tab: BrowserTab) { tab.press("ctrl+z") }

// This puts the dance in the album, and leaves the realms in their fit, with their land back.
pub fn dock_and_undock(tab: BrowserTab) {
  tab.press("d")
  undock(tab)
}

// Unlike a visit to its address, this doesn't load the page again.
pub fn open_wedding_2_from_the_album(tab: BrowserTab) {
  tab.click("Album")
  tab.click(css("strong", text: "2. Tobias & Noor"))
}
