// The arrangements that haven't been docked, as they're saved in this browser. Each wedding has its
// own key, so neither another tab's wedding nor a damaged draft can spoil it.
import json
import ./game
import ./keepsakes
import ./rules/courtship { Courtship }
import ./rules/hex { Hex }
import ./rules/moves { Moves }
import ./rules/wedding { Wedding }

// An arrangement is kept until it's docked, and the album has saved a dance that's as long. The
// claim on when a draft may go has to be in app.stet, which says why.
task keep_draft {
  restart on game.courtship, game.is_arranging

  if game.phase is :docked(own, _) | :comparing(own) {
    if keepsakes.has_saved(game.wedding, own) { discard(game.wedding) }
  } else if is_at_opening() {
    discard(game.wedding)
  } else {
    save(game.wedding, game.courtship)
  }
}

// The wedding's draft, or its opening if it has none that can be used.
pub fn as_left(wedding: Wedding) -> Courtship {
  if saved_at(wedding) is some(draft) and draft.is_tethered() { draft } else { opening(wedding) }
}

// The visitor waits to the east, or to the south on a tall screen.
fn opening(wedding: Wedding) -> Courtship {
  (width, height) = Window.size()
  wedding.opening(if height > width { Hex { q: -1, r: 2 } } else { Hex { q: 1 } })
}

fn is_at_opening() -> Bool { game.courtship == opening(game.wedding) }

fn key_of(wedding: Wedding) -> Text { "wedding-islands.draft.{wedding.number}" }

fn saved_at(wedding: Wedding) -> Courtship? {
  json.try_decode<Moves>(try Storage.get(:local, key_of(wedding)))?.replayed(wedding)
}

// A full storage isn't reported here, since that would be at every move. Docking reports it.
fn save(wedding: Wedding, courtship: Courtship) {
  _ = Storage.set(:local, key_of(wedding), json.encode(Moves.of(courtship)))
}

fn discard(wedding: Wedding) { _ = Storage.set(:local, key_of(wedding), none) }
