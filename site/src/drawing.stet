// Where the drawing of the realms is in the window.
import page { Rect }

const selector = ".realms"

// It's in pixels, and is none while the realms aren't drawn.
pub fn box() -> Rect? { page.rect(selector) }

// Calls back with the box now, and whenever it's resized or scrolled, until the caller is stopped.
pub fn watch_box(on_change: fn(Rect?)) { await page.watch_rect(selector, on_change) }
