// What a fit is worth: the longest dance to be had there by sharing out the overlap.
import ./chart { Chart }
import ./courtship { Courtship }
import ./docking { Docking, the_same_land_docks_alike }
import ./hex { Hex, Pose }
import ./land { missing_tiles_add_up }
import ./realm { Realm }

pub type Survey = worth(Docking) | apart | no_sharing

// The realms are docked in this fit, and one or the other has given up each overlapping tile. Every
// cut is in the overlap, and no place is cut by both.
pub spec fn is_sharing(docking: Docking, home: Chart, visitor: Chart, pose: Pose) -> Bool {
  (ours, theirs) = (docking.courtship.home.cuts, docking.courtship.visitor.cuts)
  docking.courtship.is_between(home, visitor)
    and docking.courtship.pose == pose
    and (every tile in docking.courtship.visitor.land {
      not docking.courtship.home.land.has(pose.place(tile))
    })
    and (every cut in ours {
      home.land.has(cut) and any tile in visitor.land { pose.place(tile) == cut }
    })
    and every cut in theirs {
      visitor.land.has(cut) and home.land.has(pose.place(cut)) and not ours.has(pose.place(cut))
    }
}

// Its dance is longer, or else is as long and leaves the families at least as much land.
spec fn is_as_good_a_sharing(docking: Docking, other: Docking) -> Bool {
  docking.seam.size > other.seam.size
    or (docking.seam.size == other.seam.size and land_left(docking) >= land_left(other))
}

spec fn land_left(docking: Docking) -> Int {
  docking.courtship.home.land.size + docking.courtship.visitor.land.size
}

pub fn Survey.of(home: Chart, visitor: Chart, pose: Pose) -> Survey {
  claim if result is :worth(docking) { is_sharing(docking, home, visitor, pose) }
  claim every other: Docking {
    if is_sharing(other, home, visitor, pose) {
      result is :worth(docking) and is_as_good_a_sharing(docking, other)
    }
  }

  // Realms that can't dock, though nothing overlaps, don't touch.
  claim if result is not :worth(_) {
    (result == :apart) == every tile in visitor.land { not home.land.has(pose.place(tile)) }
  }

  fit = Fit.of(home, visitor, pose)
  match fit.find_sharing(0, [], [], :best) {
    some(docking) => :worth(docking)
    none => if fit.overlap.is_empty() { :apart } else { :no_sharing }
  }
}

// Whether the fit has a worth. The page asks at each step of a drag, so this stops at the first
// sharing that docks.
pub fn can_be_shared(home: Chart, visitor: Chart, pose: Pose) -> Bool {
  claim result == any docking: Docking { is_sharing(docking, home, visitor, pose) }

  Fit.of(home, visitor, pose).find_sharing(0, [], [], :first) is not none
}

// A place in the overlap, and the visitor's own tile that lies there.
data Dispute { place: Hex, tile: Hex }

// The overlap is in reading order.
type Fit { home: Chart, visitor: Chart, pose: Pose, overlap: List<Dispute> }
  claim every dispute in @overlap {
    @home.land.has(dispute.place)
      and @visitor.land.has(dispute.tile)
      and dispute.place == @pose.place(dispute.tile)
  }
  claim @overlap.all_distinct(dispute => dispute.place)

fn Fit.of(home: Chart, visitor: Chart, pose: Pose) -> Fit {
  claim result.home == home and result.visitor == visitor and result.pose == pose
  claim every tile in visitor.land {
    if home.land.has(pose.place(tile)) {
      any dispute in result.overlap { dispute.tile == tile }
    }
  }

  claim every other: Docking {
    if is_sharing(other, home, visitor, pose) { result.leads_to(other, 0, [], []) }
  }

  all = visitor.land.map(tile => Dispute { place: pose.place(tile), tile })
  overlap = all.filter(dispute => home.land.has(dispute.place))
  Fit {
    home,
    visitor,
    pose,
    overlap: overlap.sorted_by(dispute => (dispute.place.r, dispute.place.q)),
  }
}

// One can get to this docking by sharing out the overlap from `next` on.
spec fn Fit.leads_to(self, docking: Docking, next: Int, ours: [Hex], theirs: [Hex]) -> Bool {
  (home, visitor) = (docking.courtship.home, docking.courtship.visitor)
  docking.courtship.is_between(@home, @visitor)
    and docking.courtship.pose == @pose
    and home.is_without(ours)
    and visitor.is_without(theirs)
    and (every cut in home.cuts {
      ours.has(cut) or any i, dispute in @overlap { i >= next and dispute.place == cut }
    })
    and (every cut in visitor.cuts {
      theirs.has(cut) or any i, dispute in @overlap { i >= next and dispute.tile == cut }
    })
    and every dispute in @overlap {
      not (home.land.has(dispute.place) and visitor.land.has(dispute.tile))
        and not (home.cuts.has(dispute.place) and visitor.cuts.has(dispute.tile))
    }
}

// Each share is made of disputes before `next`, and none is in both.
spec fn Fit.is_shared_up_to(self, next: Int, ours: [Hex], theirs: [Hex]) -> Bool {
  0 <= next <= @overlap.size
    and (every place in ours {
      any i in 0..next { @overlap[i].place == place }
    })
    and every tile in theirs {
      any i in 0..next { @overlap[i].tile == tile and not ours.has(@overlap[i].place) }
    }
}

type Wanted = first | best

// Shares out the overlap from `next` on. `ours` and `theirs` are the tiles that the home family and
// the visitor have to give up so far.
//
// `longest_sharing` in matchmaker.stet searches the same sharings, and is quick enough for all of a
// wedding's fits. This one is for a single fit, where it has to be exact and to break ties by rule.
fn Fit.find_sharing(self, next: Int, ours: [Hex], theirs: [Hex], wanted: Wanted) -> Docking? {
  proved require @is_shared_up_to(next, ours, theirs)
  claim if result is some(docking) { is_sharing(docking, @home, @visitor, @pose) }
  claim every other: Docking {
    if @leads_to(other, next, ours, theirs) {
      result is some(docking) and (wanted == :first or is_as_good_a_sharing(docking, other))
    }
  }

  if is_too_much(ours, @home) or is_too_much(theirs, @visitor) { return none }
  dispute = @overlap.get(next) else return @docked_without(ours, theirs)
  kept = @find_sharing(next + 1, ours, theirs + [dispute.tile], wanted)
  if wanted == :first and kept is not none { return kept }
  given = @find_sharing(next + 1, ours + [dispute.place], theirs, wanted)
  prove every other: Docking {
    if @leads_to(other, next, ours, theirs) {
      @leads_to(other, next + 1, ours, theirs + [dispute.tile])
        or @leads_to(other, next + 1, ours + [dispute.place], theirs)
    }
  }

  (some(a), some(b)) = (kept, given) else return kept else given
  if @sharing_rank(b) > @sharing_rank(a) { b } else { a }
}

fn is_too_much(share: [Hex], chart: Chart) -> Bool {
  claim every realm: Realm {
    if realm.chart == chart and realm.is_without(share) { not result }
  }

  share.size > chart.allowance and chart.land.count(tile => share.has(tile)) > chart.allowance
}

// Returns none if a family refuses any of its share, or the realms then don't touch.
fn Fit.docked_without(self, ours: [Hex], theirs: [Hex]) -> Docking? {
  proved require @is_shared_up_to(@overlap.size, ours, theirs)
  claim if result is some(docking) { is_sharing(docking, @home, @visitor, @pose) }
  claim every other: Docking {
    if @leads_to(other, @overlap.size, ours, theirs) {
      result is some(docking) and is_as_good_a_sharing(docking, other)
    }
  }

  home = try Realm.without(@home, ours)
  visitor = try Realm.without(@visitor, theirs)
  courtship = Courtship { home, visitor, pose: @pose }
  prove every other: Docking {
    if @leads_to(other, @overlap.size, ours, theirs) and courtship.visiting_land() returns _ {
      other.is_a_best_seam_for(courtship)
        and other.courtship.home.land.size == courtship.home.land.size
        and other.courtship.visitor.land.size == courtship.visitor.land.size
    }
  } by {
    the_same_land_docks_alike(other, courtship)
    missing_tiles_add_up(other.courtship.home.land, courtship.home.land)
    missing_tiles_add_up(other.courtship.visitor.land, courtship.visitor.land)
  }

  Docking.of(courtship) catch _ { return none }
}

// More steps come first, then fewer tiles lost, and then the home family's keeping earlier places.
fn Fit.sharing_rank(self, docking: Docking) -> (Int, Int, List<Bool>) {
  kept = @overlap.map(dispute => docking.courtship.home.land.has(dispute.place))
  (docking.steps(), -docking.loss(:home) - docking.loss(:visitor), kept)
}
