// The album, as it's saved in this browser.
import storage
import ./rules/album { Album }
import ./rules/docking { Docking }
import ./rules/wedding { Wedding }

const album_key = "wedding-islands.album"

live saved = storage.slot(album_key, Album(), from_text: Album.from_saved)
pub live album = @saved.value

pub fn remember(wedding: Wedding, docking: Docking) {
  @saved.change(it => it.remember(wedding, docking))
}

// Whether the next visit would find a dance at least this long. `album` can't tell, since it also
// has the dances that the browser wouldn't save.
pub fn has_saved(wedding: Wedding, docking: Docking) -> Bool {
  stored = Album.from_saved(Storage.get(:local, album_key) else return false)
  stored?.dance_at(wedding) is some(dance) and dance.steps() >= docking.steps()
}
