// The notebooks, as they're saved in this browser. Each wedding has its own key, as its draft does.
import storage
import ./rules/docking { Docking }
import ./rules/hex { Pose }
import ./rules/notebook { Notebook }
import ./rules/wedding { Wedding }

const key_prefix = "wedding-islands.notebook."

// The open wedding's notebook. It's saved at each change, and follows what other tabs save.
pub helper kept_for(wedding: Wedding) {
  var notebook = saved_at(wedding)
  pub var is_unsaved = false
  pub live entries = @notebook.entries
  live other_tabs = storage.watch(key_prefix, on.outside_change: read(wedding))

  pub fn lists(fit: Pose) -> Bool { @notebook.lists(fit) }

  pub fn read(opened: Wedding) { (@notebook, @is_unsaved) = (saved_at(opened), false) }

  pub fn add(docking: Docking) {
    @notebook.add(docking)
    save()
  }

  pub fn strike_out(entry: Docking) {
    @notebook.strike_out(entry.courtship.pose)
    save()
  }

  fn save() {
    @is_unsaved = not Storage.set(:local, key_of(wedding), @notebook.to_saved())
  }
}

fn key_of(wedding: Wedding) -> Text { "{key_prefix}{wedding.number}" }

fn saved_at(wedding: Wedding) -> Notebook {
  Notebook.from_saved(Storage.get(:local, key_of(wedding)) else "", wedding)
}
