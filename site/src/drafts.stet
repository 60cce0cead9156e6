// The arrangements that haven't been docked, as they're saved in this browser. Each wedding has its
// own key, so neither another tab's wedding nor a damaged draft can spoil it.
import json
import ./rules/courtship { Courtship }
import ./rules/moves { Moves }
import ./rules/wedding { Wedding }

fn key_of(wedding: Wedding) -> Text { "wedding-islands.draft.{wedding.number}" }

pub fn at(wedding: Wedding) -> Courtship? {
  json.try_decode<Moves>(try Storage.get(:local, key_of(wedding)))?.replayed(wedding)
}

// A full storage isn't reported here, since that would be at every move. Docking reports it.
pub fn save(wedding: Wedding, courtship: Courtship) {
  _ = Storage.set(:local, key_of(wedding), json.encode(Moves.of(courtship)))
}

pub fn discard(wedding: Wedding) { _ = Storage.set(:local, key_of(wedding), none) }
