// Helpers that play the page as a person would, and read its drawing back.
import test_tabs { BrowserTab, css, wait }
import ./rules/hex { Hex }
import ./scene/plane { Point, center_of, tile_under }

pub fn numbers_in(text: Str) -> List<F64> {
  var spaced = ""
  for byte in text.bytes {
    spaced.push(if byte is '0'..='9' | '.' | '-' { byte } else { ' ' })
  }

  spaced.words().list().map(word => word.to_float() else panic("that isn't a number"))
}

pub fn numbers_of(tab: BrowserTab, selector: Str, attribute: Str) -> List<F64> {
  numbers_in(tab.attribute(css(selector), attribute) else panic("there's no such attribute"))
}

// Where the visitor's middle is drawn, as q and r, and by how many degrees it's turned.
pub fn visitor_stance(tab: BrowserTab) -> (Int, Int, F64) {
  wait(1s)
  [x, y, degrees, ..] =
    numbers_of(tab, ".ground.visitor", "transform") else panic("it has no stance")
  tile = tile_under(Point { x, y })
  (tile.q, tile.r, degrees)
}

// Moves the pointer to the center of a place in the sky.
pub fn point_at(tab: BrowserTab, q: Int, r: Int) {
  point = center_of(Hex { q, r })
  tab.point_at(css(".realms"), point.x, point.y)
}

pub fn press_keys(tab: BrowserTab, keys: Str) {
  for key in keys.words() { tab.press(key) }
}
