// What a fit is worth: the longest dance to be had there by sharing out the overlap.
import ./chart { Chart }
import ./courtship { Courtship, Family }
import ./docking { Docking }
import ./hex { Hex, Pose }
import ./realm { Realm }

pub type Survey = worth(Docking) | apart | no_sharing

pub fn Survey.of(home: Chart, visitor: Chart, pose: Pose) -> Survey {
  whole = Courtship { home: Realm(home), visitor: Realm(visitor), pose }
  overlap = whole.overlaps().sorted_by(place => (place.r, place.q))
  match find_sharing(whole, overlap, [], [], :best) {
    some(docking) => :worth(docking)
    none => if overlap.is_empty() { :apart } else { :no_sharing }
  }
}

// Whether the fit has a worth. The page asks at each step of a drag, so this stops at the first
// sharing that docks.
pub fn can_be_shared(home: Chart, visitor: Chart, pose: Pose) -> Bool {
  whole = Courtship { home: Realm(home), visitor: Realm(visitor), pose }
  find_sharing(whole, whole.overlaps(), [], [], :first) is not none
}

type Wanted = first | best

// Shares out the rest of the overlap, when its first places have been shared like this. Each
// family's share is in tiles of its own chart.
fn find_sharing(
  whole: Courtship,
  overlap: [Hex],
  ours: [Hex],
  theirs: [Hex],
  wanted: Wanted,
) -> Docking? {
  if ours.size > whole.home.chart.allowance or theirs.size > whole.visitor.chart.allowance {
    return none
  }

  place = overlap.get(ours.size + theirs.size) else return docked_without(whole, ours, theirs)
  kept = find_sharing(whole, overlap, ours, theirs + [whole.pose.tile_at(place)], wanted)
  if wanted == :first and kept is not none { return kept }
  given = find_sharing(whole, overlap, ours + [place], theirs, wanted)
  (some(a), some(b)) = (kept, given) else return kept else given
  if merit(b, overlap) > merit(a, overlap) { b } else { a }
}

// Returns none if a family refuses any of its share, or the realms then don't touch.
fn docked_without(whole: Courtship, ours: [Hex], theirs: [Hex]) -> Docking? {
  home = try without(whole.home.chart, ours)
  visitor = try without(whole.visitor.chart, theirs)
  Docking.of(Courtship { home, visitor, pose: whole.pose }) catch _ { return none }
}

fn without(chart: Chart, share: [Hex]) -> Realm? {
  realm = Realm.with_cuts(chart, share)
  if share.any(tile => realm.land.has(tile)) { none } else { realm }
}

// More steps come first, then fewer tiles lost, and then the home family's keeping earlier places.
fn merit(docking: Docking, overlap: [Hex]) -> (Int, Int, List<Bool>) {
  kept = overlap.map(place => docking.courtship.home.land.has(place))
  (docking.steps(), -docking.loss(:home) - docking.loss(:visitor), kept)
}
