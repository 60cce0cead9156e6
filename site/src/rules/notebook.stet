// The best fits that the player has surveyed at one wedding.
import json { Json }
import ./docking { Docking }
import ./hex { Hex, Pose, Turn }
import ./moves { is_in_reach }
import ./survey { Survey }
import ./wedding { Wedding }

pub const most_entries = 5

// An entry is the docking that a survey found, so it has no figures that could differ from it.
pub type Notebook { pub readonly entries: List<Docking> = [] }
  claim @entries.size <= 5
  claim every later in 0..@entries.size {
    every earlier in 0..later {
      @entries[earlier].steps() >= @entries[later].steps()
        and @entries[earlier].courtship.pose != @entries[later].courtship.pose
    }
  }

pub fn Notebook.new() -> Notebook { Notebook {} }

pub fn Notebook.lists(self, fit: Pose) -> Bool {
  @entries.any(entry => entry.courtship.pose == fit)
}

// The new entry goes after all that are as long, and a sixth pushes out the last.
pub fn Notebook.add(edit self, docking: Docking) {
  spec before = old @entries
  claim if (old self).lists(docking.courtship.pose) {
    @entries == before
  } else {
    @entries.size == min(before.size + 1, 5) and any index in 0..=before.size {
      (every i, entry in before { (i < index) == (entry.steps() >= docking.steps()) })
        and @entries == (before[..index] + [docking] + before[index..])[..@entries.size]
    }
  }

  // Whatever is added, no entry is made up, and no rank gets a shorter dance than it had.
  claim every entry in @entries { entry == docking or before.has(entry) }
  claim every i, entry in before { i < @entries.size and @entries[i].steps() >= entry.steps() }

  if @lists(docking.courtship.pose) { return }
  index = @entries.find_where(entry => entry.steps() < docking.steps()) else @entries.size
  @entries.insert(index, docking)
  @entries.truncate(most_entries)
}

pub fn Notebook.strike_out(edit self, fit: Pose) {
  claim @entries == (old @entries).filter(entry => entry.courtship.pose != fit)

  @entries.retain(entry => entry.courtship.pose != fit)
}

// Unlike a Pose, it has no defaults, so an entry that has lost a field isn't read as another fit.
data SavedFit { turn: Turn, q: Int, r: Int }
SavedFit is Json { is_saved = true }

// Only the fits are saved. Each has its own line, so that damage to one can't spoil the others.
pub fn Notebook.to_saved(self) -> Text {
  poses = @entries.map(entry => entry.courtship.pose)
  poses
    .map(pose => json.encode(SavedFit { turn: pose.turn, q: pose.at.q, r: pose.at.r }))
    .join("\n")
}

pub fn Notebook.from_saved(text: Str, wedding: Wedding) -> Notebook {
  // Whatever was saved, each entry is what a survey of its fit finds.
  claim every entry in result.entries {
    Survey.of(wedding.home, wedding.visitor, entry.courtship.pose) == :worth(entry)
  }

  var notebook = Notebook {}
  for line in text.lines() {
    SavedFit { turn, q, r } = json.try_decode<SavedFit>(line) else continue
    pose = Pose { turn, at: Hex { q, r } }
    if is_in_reach(pose) and Survey.of(wedding.home, wedding.visitor, pose) is :worth(docking) {
      notebook.add(docking)
    }
  }

  notebook
}
