// Two realms that have been joined. Only a Docking can be danced on, scored or remembered.
import ./courtship { Courtship, Family }
import ./edge { Edge, longest_line }
import ./hex { Side }
import ./land { is_same_land, is_within, missing_tiles_add_up }
import ./seam { are_apart, are_touching, is_contact, is_longest_stretch, longest_stretch }

pub type Docking { pub readonly courtship: Courtship, pub readonly seam: List<Edge> }
  // The realms never overlap when they're docked.
  claim are_apart(@courtship.home.land, @courtship.visiting_land())
  // The seam is one continuous stretch of contact, and there's none longer.
  claim is_longest_stretch(@seam, @courtship.home.land, @courtship.visiting_land())
  claim not @seam.is_empty()

// Why two realms can't dock.
pub type Obstacle = overlapping(tiles: Int) | apart

pub fn Docking.of(courtship: Courtship) -> Docking fails Obstacle {
  claim if succeeds { result.courtship == courtship }
  claim succeeds
    == (are_apart(courtship.home.land, courtship.visiting_land()) and any edge: Edge {
      seam.is_contact(edge, courtship.home.land, courtship.visiting_land())
    })

  overlaps = courtship.overlaps()
  if not overlaps.is_empty() { fail Obstacle.overlapping(overlaps.size) }
  stretch = longest_stretch(courtship.home.land, courtship.visiting_land())
  if stretch.is_empty() { fail Obstacle.apart }
  Docking { courtship, seam: stretch }
}

// These realms could dock, with a seam as long as this one and no longer.
pub spec fn Docking.is_a_best_seam_for(self, other: Courtship) -> Bool {
  are_apart(other.home.land, other.visiting_land())
    and are_touching(other.home.land, other.visiting_land())
    and is_longest_stretch(@seam, other.home.land, other.visiting_land())
}

// The order in which land is listed, which depends on how it was shaved, doesn't affect the score.
pub proof fn the_same_land_docks_alike(docking: Docking, other: Courtship) {
  require other.pose == docking.courtship.pose and other.visiting_land() returns _
  require is_same_land(other.home.land, docking.courtship.home.land)
  require is_same_land(other.visitor.land, docking.courtship.visitor.land)
  claim docking.is_a_best_seam_for(other)

  spec (ours, theirs) = (docking.courtship.visiting_land(), other.visiting_land())
  prove is_within(theirs, ours)
  prove every edge: Edge {
    is_contact(edge, other.home.land, theirs) == is_contact(edge, docking.courtship.home.land, ours)
  }

  prove is_contact(docking.seam[0], other.home.land, theirs)
}

// The score. The guests take one step for each side of a tile along the seam.
pub fn Docking.steps(self) -> Size { @seam.size }

// How many tiles a family has given up for this docking, counting those that fell.
pub fn Docking.loss(self, family: Family) -> Size {
  spec realm = @courtship.realm(family)
  claim result == realm.chart.land.size - realm.land.size

  proof missing_tiles_add_up(realm.land, realm.chart.land)
  @courtship.realm(family).lost().size
}

// The stretch that's shown while the realms are being arranged is their seam as they stand.
pub proof fn the_preview_is_the_score(docking: Docking) {
  claim if docking.courtship.settled_contacts() returns edges
      and longest_line(edges) returns stretch {
    stretch.size == docking.steps()
  }
}

// The seam on one realm's own chart, where it stays however that realm is turned.
pub fn Docking.seam_on(self, family: Family) -> List<Edge> {
  pose = @courtship.pose_of(family)
  @seam.map(edge => Edge {
    tile: pose.tile_at(edge.tile),
    side: Side.all[(Int(edge.side) + 6 - pose.turn) % 6],
  })
}
