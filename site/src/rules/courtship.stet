// Two realms as the player has arranged them. They may overlap until they dock.
import ./edge { Edge }
import ./chart { Chart }
import ./hex { Hex, Pose }
import ./land { is_within, middle }
import ./realm { Realm, Refusal }
import ./seam { are_apart, contacts, is_contact }

// The home realm stays where it is, and the visitor flies round it.
pub type Family = home | visitor

// How many tiles from the home realm's middle the visitor's may be, so that it can't get lost.
const tether = 24

pub data Courtship { home: Realm, visitor: Realm, pose: Pose }

pub spec fn Courtship.is_between(self, home: Chart, visitor: Chart) -> Bool {
  @home.chart == home and @visitor.chart == visitor
}

pub fn Courtship.realm(self, family: Family) -> edit Realm {
  if family == :home { @home } else { @visitor }
}

pub fn Courtship.pose_of(self, family: Family) -> Pose {
  if family == :home { Pose {} } else { @pose }
}

pub fn Courtship.is_whole(self) -> Bool { @home.is_whole() and @visitor.is_whole() }

// Where the visitor's land lies in the sky.
pub fn Courtship.visiting_land(self) -> List<Hex> {
  claim result.size == @visitor.land.size
  claim every i, tile in @visitor.land { result[i] == @pose.place(tile) }

  @visitor.land.map(tile => @pose.place(tile))
}

// The places where both realms have land.
pub fn Courtship.overlaps(self) -> List<Hex> {
  claim every place: Hex {
    result.has(place) == (@home.land.has(place) and @visiting_land().has(place))
  }

  @visiting_land().filter(place => @home.land.has(place))
}

// The edges along which the realms touch, leaving out the tiles that are still in dispute.
pub fn Courtship.settled_contacts(self) -> List<Edge> {
  claim every edge: Edge {
    if are_apart(@home.land, @visiting_land()) {
      result.has(edge) == is_contact(edge, @home.land, @visiting_land())
    }
  }

  disputed = @overlaps()
  edges = contacts(@home.land, @visiting_land())
  edges.filter(edge => not disputed.has(edge.tile) and not disputed.has(edge.beyond()))
}

// The places where this family has given up land.
pub fn Courtship.scars(self, family: Family) -> List<Hex> {
  claim every place: Hex {
    if @pose_of(family).tile_at(place) returns tile {
      result.has(place) == @realm(family).lost().has(tile)
    }
  }

  @realm(family).lost().map(tile => @pose_of(family).place(tile))
}

// The fewest sides to cross from one realm to the other. It's 1 if they touch, and 0 if they
// overlap.
pub fn Courtship.gap(self) -> Int {
  distances = @visiting_land().flat_map(a => @home.land.map(b => a.distance_to(b)))
  distances.min() else panic("every realm has land")
}

// The place that the visitor turns about. Shaving doesn't move it.
pub fn Courtship.pivot(self) -> Hex { @pose.place(middle(@visitor.chart.land)) }

pub fn Courtship.is_tethered(self) -> Bool {
  @pivot().distance_to(middle(@home.chart.land)) <= tether
}

pub fn Courtship.slide_by(edit self, step: Hex) {
  claim @home == old @home and @visitor == old @visitor and @pose.turn == old @pose.turn
  claim @pose.at.q == old @pose.at.q + step.q and @pose.at.r == old @pose.at.r + step.r

  @pose.at = @pose.at.plus(step)
}

// Turns the visitor clockwise, or the other way if `sixths` is negative.
pub fn Courtship.turn_by(edit self, sixths: Int) {
  claim @home == old @home and @visitor == old @visitor
  claim @pose.turn == (old @pose.turn + sixths).floor_mod(6) and @pivot() == old @pivot()

  pivot = @pivot()
  @pose.turn = (@pose.turn + sixths).floor_mod(6)
  @slide_by(pivot.minus(@pivot()))
}

pub data Objection { family: Family, refusal: Refusal }

// What came of working on one place.
pub data Outcome {
  restored: Family? = none,
  shaved: Family? = none,
  cost: Int = 0,
  objections: List<Objection> = [],
}

pub fn Outcome.is_refused(self) -> Bool { @shaved is none and not @objections.is_empty() }

// Shaves the tile at a place, or restores it if it's gone. Where the realms overlap, each call
// passes the loss along: to the home family, then to the visitor, and then to neither.
pub fn Courtship.trim_at(edit self, place: Hex) -> Outcome {
  claim @pose == old @pose
  claim @home.chart == old @home.chart and @visitor.chart == old @visitor.chart

  // Only the family that's named as giving way loses land, and the cost is what it loses.
  claim every family: Family {
    spec (before, after) = ((old self).realm(family), @realm(family))
    if result.shaved == family {
      is_within(after.land, before.land) and result.cost == before.land.size - after.land.size
    } else if result.restored == family {
      is_within(before.land, after.land)
    } else {
      after == before
    }
  }

  claim if result.shaved is none { result.cost == 0 }
  claim if result.shaved is none and result.restored is none { self == old self }

  // It's the tapped tile that goes or comes back.
  claim if result.shaved is some(family) and @pose_of(family).tile_at(place) returns tile {
    (old self).realm(family).can_spare(tile) and not @realm(family).land.has(tile)
  }

  claim if result.restored is some(family) and @pose_of(family).tile_at(place) returns tile {
    (old self).realm(family).lost().has(tile) and @realm(family).land.has(tile)
  }

  // A tap does nothing only if neither family has lost that tile, or can spare it.
  claim every family: Family {
    if result.shaved is none
        and result.restored is none
        and @pose_of(family).tile_at(place) returns tile {
      not @realm(family).lost().has(tile) and not @realm(family).can_spare(tile)
    }
  }

  // The turns come in order. A tile that has gone comes back, the home family's first, and then the
  // next family that can spare its own gives way.
  claim if @pose.tile_at(place) returns tile {
    result.restored
      == if (old @home).lost().has(place) {
        some(Family.home)
      } else if (old @visitor).lost().has(tile) {
        some(Family.visitor)
      } else {
        none
      }
  }

  claim if @pose.tile_at(place) returns tile {
    (result.shaved == :home) == (result.restored is none and (old @home).can_spare(place))
      and (result.shaved == :visitor)
        == (result.restored != :visitor
          and result.shaved != :home
          and (old @visitor).can_spare(tile))
  }

  // A family objects just when its turn came, and it has a tile there that it can't spare.
  claim every family: Family {
    if @pose_of(family).tile_at(place) returns tile {
      spec was_asked = if family == :home {
        result.restored is none
      } else {
        result.restored != :visitor and result.shaved != :home
      }

      spec before = (old self).realm(family)
      result.objections.any(objection => objection.family == family)
        == (was_asked and before.land.has(tile) and not before.can_spare(tile))
    }
  }

  var outcome = Outcome { restored: Family.all.first_where(family => @scars(family).has(place)) }
  if outcome.restored is some(family) {
    @realm(family).restore(@pose_of(family).tile_at(place))
    if family == :visitor { return outcome }
  }

  spec (unshaved, restored) = (self, outcome.restored)
  for turn, family in Family.all {
    invariant self == unshaved and outcome.restored == restored
    invariant every asked: Family {
      if Int(asked) < turn and restored is none and @pose_of(asked).tile_at(place) returns tile {
        not @realm(asked).can_spare(tile)
      }
    }

    tile = @pose_of(family).tile_at(place)
    edit realm = @realm(family)
    if outcome.restored == family or not realm.land.has(tile) { continue }

    had = realm.land.size
    realm.shave(tile) catch refusal {
      outcome.objections.push(Objection { family, refusal })
      continue
    }

    return Outcome { ..outcome, shaved: family, cost: had - realm.land.size }
  }

  outcome
}

pub fn Courtship.restore_all(edit self) {
  claim @home.chart == old @home.chart and @visitor.chart == old @visitor.chart
  claim @pose == old @pose
  claim @home.land == @home.chart.land and @visitor.land == @visitor.chart.land

  @home = Realm(@home.chart)
  @visitor = Realm(@visitor.chart)
}
