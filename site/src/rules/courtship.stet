// Two realms as the player has arranged them. They may overlap until they dock.
import ./edge { Edge }
import ./hex { Hex, Pose }
import ./land { middle }
import ./realm { Realm, Refusal }
import ./seam { contacts }

// The home realm stays where it is, and the visitor flies round it.
pub type Family = home | visitor

pub data Courtship { home: Realm, visitor: Realm, pose: Pose }

pub fn Courtship.realm(self, family: Family) -> edit Realm {
  if family == :home { @home } else { @visitor }
}

pub fn Courtship.pose_of(self, family: Family) -> Pose {
  if family == :home { Pose {} } else { @pose }
}

// Where the visitor's land lies in the sky.
pub fn Courtship.visiting_land(self) -> List<Hex> { @visitor.land.map(tile => @pose.place(tile)) }

// The places where both realms have land.
pub fn Courtship.overlaps(self) -> List<Hex> {
  @visiting_land().filter(place => @home.land.has(place))
}

// The edges along which the realms touch, leaving out the tiles that are still in dispute.
pub fn Courtship.settled_contacts(self) -> List<Edge> {
  disputed = @overlaps()
  edges = contacts(@home.land, @visiting_land())
  edges.filter(edge => not disputed.has(edge.tile) and not disputed.has(edge.beyond()))
}

// The places where this family has given up land.
pub fn Courtship.scars(self, family: Family) -> List<Hex> {
  @realm(family).lost().map(tile => @pose_of(family).place(tile))
}

// How many tiles have been given up that wouldn't overlap anything, as the realms lie now.
pub fn Courtship.idle_scars(self) -> Int {
  visiting = @visiting_land()
  @scars(:home).count(place => not visiting.has(place))
    + @scars(:visitor).count(place => not @home.land.has(place))
}

// The fewest sides to cross from one realm to the other. It's 1 if they touch, and 0 if they
// overlap.
pub fn Courtship.gap(self) -> Int {
  distances = @visiting_land().flat_map(a => @home.land.map(b => a.distance_to(b)))
  distances.min() else panic("every realm has land")
}

// The place that the visitor turns about. Shaving doesn't move it.
pub fn Courtship.pivot(self) -> Hex { @pose.place(middle(@visitor.chart.land)) }

pub fn Courtship.slide_by(edit self, step: Hex) { @pose.at = @pose.at.plus(step) }

// Turns the visitor clockwise, or the other way if `sixths` is negative.
pub fn Courtship.turn_by(edit self, sixths: Int) {
  pivot = @pivot()
  @pose.turn = (@pose.turn + sixths).floor_mod(6)
  @slide_by(pivot.minus(@pivot()))
}

pub data Objection { family: Family, refusal: Refusal }

// What came of working on one place.
pub data Outcome {
  restored: Family? = none,
  shaved: Family? = none,
  cost: Int = 0,
  objections: List<Objection> = [],
}

pub fn Outcome.is_refused(self) -> Bool { @shaved is none and not @objections.is_empty() }

// Shaves the tile at a place, or restores it if it's gone. Where the realms overlap, each call
// passes the loss along: to the home family, then to the visitor, and then to neither.
pub fn Courtship.trim_at(edit self, place: Hex) -> Outcome {
  claim @pose == old @pose
  claim @home.chart == old @home.chart and @visitor.chart == old @visitor.chart

  var outcome = Outcome { restored: Family.all.first_where(family => @scars(family).has(place)) }
  if outcome.restored is some(family) {
    @realm(family).restore(@pose_of(family).tile_at(place))
    if family == :visitor { return outcome }
  }

  for family in Family.all {
    tile = @pose_of(family).tile_at(place)
    edit realm = @realm(family)
    if outcome.restored == family or not realm.land.has(tile) { continue }

    had = realm.land.size
    realm.shave(tile) catch refusal {
      outcome.objections.push(Objection { family, refusal })
      continue
    }

    return Outcome { ..outcome, shaved: family, cost: had - realm.land.size }
  }

  outcome
}

pub fn Courtship.restore_all(edit self) {
  claim @home.chart == old @home.chart and @visitor.chart == old @visitor.chart
  claim @home.land == @home.chart.land and @visitor.land == @visitor.chart.land

  @home = Realm(@home.chart)
  @visitor = Realm(@visitor.chart)
}
