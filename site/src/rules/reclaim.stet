// The lost land that the families take back when the player docks.
import ./courtship { Courtship }
import ./docking { Docking }
import ./hex { Hex }
import ./realm { Realm }

// The same fit, with as much of the lost land back as there's room for. No family has more than a
// few tiles to take back, so this tries every way.
pub fn with_land_back(docking: Docking) -> Docking {
  Courtship { home, visitor, pose } = docking.courtship
  (ours, theirs) = (regrowths(home), regrowths(visitor))
  var best = docking
  for our in ours {
    for their in theirs {
      if our.land.size + their.land.size < land_left(best) { continue }
      next = Docking.of(Courtship { home: copy our, visitor: their, pose }) catch _ { continue }
      if merit(next) > merit(best) { best = next }
    }
  }

  best
}

// Only one family can have a place that both have lost. More tiles in all come first, then more
// steps, and then more tiles for the home family.
fn merit(docking: Docking) -> (Int, Int, Int) {
  (land_left(docking), docking.steps(), docking.courtship.home.land.size)
}

fn land_left(docking: Docking) -> Int {
  docking.courtship.home.land.size + docking.courtship.visitor.land.size
}

// Each realm that this one can become by taking back some of its lost land, and then itself.
fn regrowths(realm: Realm) -> List<Realm> {
  all = subsets(realm.lost()).filter_map(still_lost => Realm.without(realm.chart, still_lost))
  all.filter(grown => grown.land.size > realm.land.size) + [realm]
}

// A subset comes before any that includes it, so a tile that would fall anyway isn't made a cut.
fn subsets(tiles: [Hex]) -> List<List<Hex>> {
  first = tiles.first() else return [[]]
  rest = subsets(tiles[1..])
  rest + rest.map(subset => [first] + subset)
}
