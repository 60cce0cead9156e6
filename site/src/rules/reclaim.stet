// The lost land that the families take back when the player docks.
import ./courtship { Courtship }
import ./docking { Docking, the_same_land_docks_alike }
import ./hex { Hex }
import ./land { is_same_land, is_within, missing_tiles_add_up }
import ./realm { Realm }
import ./seam { is_stretch }

// It's the same family's realm, and has every tile that the earlier one had.
spec fn keeps_all_of(later: Realm, earlier: Realm) -> Bool {
  later.chart == earlier.chart and is_within(earlier.land, later.land)
}

// The visitor hasn't moved, and neither family has lost a tile.
spec fn costs_nothing(after: Courtship, before: Courtship) -> Bool {
  after.pose == before.pose
    and keeps_all_of(after.home, before.home)
    and keeps_all_of(after.visitor, before.visitor)
}

// It has more land in all, or else a longer dance, or else at least as much land for the home
// family.
spec fn is_as_good_a_return(docking: Docking, other: Docking) -> Bool {
  home_gain = docking.courtship.home.land.size - other.courtship.home.land.size
  gain = home_gain + docking.courtship.visitor.land.size - other.courtship.visitor.land.size
  longer = docking.seam.size - other.seam.size
  gain > 0 or (gain == 0 and (longer > 0 or (longer == 0 and home_gain >= 0)))
}

// The same fit, with as much of the lost land back as there's room for. No family has more than a
// few tiles to take back, so this tries every way.
pub fn with_land_back(docking: Docking) -> Docking {
  claim costs_nothing(result.courtship, docking.courtship) and result.steps() >= docking.steps()
  claim every other: Docking {
    if costs_nothing(other.courtship, docking.courtship) { is_as_good_a_return(result, other) }
  }

  // Unless some land comes back, there's no change to undo.
  claim result == docking or land_left(result.courtship) > land_left(docking.courtship)

  ways = ways_back(docking.courtship)
  var best = docking
  for at, way in ways {
    invariant every other: Docking {
      if ways[..at].any(tried => is_alike(other.courtship, tried)) {
        is_as_good_a_return(best, other)
      }
    }

    best = better_of(best, way)
  }

  proof more_land_keeps_the_seam(docking, best)
  best
}

// Land that's added takes no contact away, so the old seam is still a stretch.
proof fn more_land_keeps_the_seam(before: Docking, after: Docking) {
  require costs_nothing(after.courtship, before.courtship)
  claim after.steps() >= before.steps()

  prove is_within(before.courtship.visiting_land(), after.courtship.visiting_land())
  prove is_stretch(before.seam, after.courtship.home.land, after.courtship.visiting_land())
}

// They differ at most in the order of their tiles and in how the rest was shaved.
spec fn is_alike(a: Courtship, b: Courtship) -> Bool {
  a.pose == b.pose and has_same_land(a.home, b.home) and has_same_land(a.visitor, b.visitor)
}

spec fn has_same_land(a: Realm, b: Realm) -> Bool {
  is_same_land(a.land, b.land) and a.land.size == b.land.size
}

fn better_of(take best: Docking, way: Courtship) -> Docking {
  claim result == old best
    or (result.courtship == way and return_rank(result) > return_rank(old best))
  claim every other: Docking {
    if is_alike(other.courtship, way) { is_as_good_a_return(result, other) }
  }

  if land_left(way) < land_left(best.courtship) { return best }
  prove every other: Docking {
    if is_alike(other.courtship, way) and way.visiting_land() returns _ {
      other.is_a_best_seam_for(way)
    }
  } by {
    the_same_land_docks_alike(other, way)
  }

  next = Docking.of(way) catch _ { return best }
  if return_rank(next) > return_rank(best) { next } else { best }
}

// Only one family can have a place that both have lost. More tiles in all come first, then more
// steps, and then more tiles for the home family.
fn return_rank(docking: Docking) -> (Int, Int, Int) {
  (land_left(docking.courtship), docking.steps(), docking.courtship.home.land.size)
}

fn land_left(courtship: Courtship) -> Int { courtship.home.land.size + courtship.visitor.land.size }

// Each way for the families to take back land, whether or not the realms would then overlap.
fn ways_back(courtship: Courtship) -> List<Courtship> {
  claim every way in result {
    costs_nothing(way, courtship) and (way == courtship or land_left(way) > land_left(courtship))
  }

  claim every other: Courtship {
    if costs_nothing(other, courtship) { result.any(way => is_alike(other, way)) }
  }

  (ours, theirs) = (regrowths(courtship.home), regrowths(courtship.visitor))
  ours.flat_map(home => theirs.map(visitor => Courtship { home, visitor, pose: courtship.pose }))
}

// Each realm that this one can become by taking back some of its lost land, or none of it.
fn regrowths(realm: Realm) -> List<Realm> {
  claim every grown in result {
    keeps_all_of(grown, realm) and (grown == realm or grown.land.size > realm.land.size)
  }

  claim every other: Realm {
    if keeps_all_of(other, realm) { result.any(grown => has_same_land(other, grown)) }
  }

  lost = realm.lost()
  choices = subsets(lost)
  all = choices.map(still_lost => regrown(realm, still_lost))
  prove every other: Realm {
    if keeps_all_of(other, realm) { all.any(grown => has_same_land(other, grown)) }
  } by {
    prove any subset in choices { is_the_rest(subset, lost, other.land) }
  }

  all
}

// If that's refused or gains nothing, the realm keeps its cuts as they were made.
fn regrown(realm: Realm, still_lost: [Hex]) -> Realm {
  proved require realm.is_without(still_lost)
  claim keeps_all_of(result, realm) and (result == realm or result.land.size > realm.land.size)
  claim every other: Realm {
    if keeps_all_of(other, realm)
        and is_within(other.cuts, still_lost)
        and other.is_without(still_lost) {
      has_same_land(other, result)
    }
  }

  grown = Realm.without(realm.chart, still_lost) else return realm
  proof missing_tiles_add_up(realm.land, grown.land)
  prove every other: Realm {
    if is_same_land(other.land, grown.land) { other.land.size == grown.land.size }
  } by {
    missing_tiles_add_up(other.land, grown.land)
  }

  if grown.land.size > realm.land.size { grown } else { realm }
}

// A subset comes before any that includes it, so a tile that would fall anyway isn't made a cut.
fn subsets(tiles: [Hex]) -> List<List<Hex>> {
  claim every subset in result { is_within(subset, tiles) }

  // Whatever is kept, one of them is all the rest.
  claim every kept: List<Hex> {
    any subset in result { is_the_rest(subset, tiles, kept) }
  }

  first = tiles.first() else return [[]]
  rest = subsets(tiles[1..])
  rest + rest.map(subset => [first] + subset)
}

spec fn is_the_rest(subset: [Hex], tiles: [Hex], kept: [Hex]) -> Bool {
  (every tile in subset { not kept.has(tile) })
    and every tile in tiles { kept.has(tile) or subset.has(tile) }
}
