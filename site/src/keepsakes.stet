// The album, as it's saved in this browser.
import storage
import ./rules/album { Album }
import ./rules/docking { Docking }
import ./rules/wedding { Wedding }

live saved = storage.slot("wedding-islands.album", Album(), from_text: Album.from_saved)
pub live album = @saved.value

pub fn remember(wedding: Wedding, docking: Docking) {
  @saved.change(it => it.remember(wedding, docking))
}
