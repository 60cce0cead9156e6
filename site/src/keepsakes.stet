// The album, as it's saved in this browser.
import storage
import ./rules/album { Album, Keepsake }
import ./rules/wedding { Number }

live saved = storage.slot("wedding-islands.album", Album {})
pub live album = @saved.value

pub fn remember(number: Number, keepsake: Keepsake) {
  @saved.change(it => it.remember(number, keepsake))
}
