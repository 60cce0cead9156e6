// The notebooks, as they're saved in this browser. Each wedding has its own key, as its draft does.
import ./rules/notebook { Notebook }
import ./rules/wedding { Wedding }

pub const key_prefix = "wedding-islands.notebook."

fn key_of(wedding: Wedding) -> Text { "{key_prefix}{wedding.number}" }

pub fn at(wedding: Wedding) -> Notebook {
  Notebook.from_saved(Storage.get(:local, key_of(wedding)) else "", wedding)
}

// Returns false if the browser wouldn't save it.
pub fn save(wedding: Wedding, notebook: Notebook) -> Bool {
  Storage.set(:local, key_of(wedding), notebook.to_saved())
}
