// The page's own search for a good docking. It tries every pose, and every way of sharing out the
// overlap between the families. It only proposes cuts, which go through the same rules as the
// player's.
import ./chart { Chart }
import ./courtship { Courtship }
import ./docking { Docking }
import ./edge { Edge, longest_line }
import ./hex { Hex, Pose }
import ./realm { Realm }
import ./seam { contacts }

// A pose, and what it looks like before anything is shaved. Shaving never adds a contact, so no
// seam in this pose is longer than `contacts`.
data Prospect { pose: Pose, overlaps: Int = 0, contacts: Int = 0 }

pub fn best_docking(home: Chart, visitor: Chart) -> Docking {
  claim result.courtship.is_between(home, visitor)

  var courtship = Courtship { home: Realm(home), visitor: Realm(visitor), pose: Pose {} }
  var best: Docking? = none
  for prospect in prospects(home, visitor) {
    steps = best?.steps() else 0
    if prospect.contacts <= steps { break }
    courtship.pose = prospect.pose
    if longest_sharing(courtship, steps) is some(better) { best = better }
  }

  best else panic("any two realms can be set side by side")
}

// Every pose in which the realms touch, and overlap by no more than the families can give. Those
// with the most contact come first.
fn prospects(home: Chart, visitor: Chart) -> List<Prospect> {
  var all = List<Prospect>()
  for turn in 0..6 {
    var by_place = Map<Hex, Prospect>()
    for at, overlaps in overlaps_by_place(home.land, visitor.land.map(tile => tile.turned(turn))) {
      by_place.get_or_insert(at, Prospect { pose: Pose { turn, at } }).overlaps = overlaps

      // Tiles that overlap here are in contact when the visitor is one step away.
      for beside in at.neighbors() {
        edit prospect = by_place.get_or_insert(beside, Prospect { pose: Pose { turn, at: beside } })
        prospect.contacts += overlaps
      }
    }

    all.append(by_place.values())
  }

  all.retain(prospect => prospect.overlaps <= home.allowance + visitor.allowance)
  all.sorted_by(prospect => -prospect.contacts)
}

// How many tiles overlap when the visitor's origin is at each place.
fn overlaps_by_place(home: [Hex], visitor: [Hex]) -> Map<Hex, Int> {
  var counts = Map<Hex, Int>()
  for place in home {
    for tile in visitor { counts.get_or_insert(place.minus(tile), 0) += 1 }
  }

  counts
}

// Some of a pose's overlapping tiles, with one bit for each.
type Share = Int

// An edge is only a contact in the end if each family keeps its own tile there.
data Contact { edge: Edge, home_tile: Share, visitor_tile: Share }

// The longest sharing of one fit's overlap, if it has more steps than `to_beat`.
//
// `Fit.find_sharing` in survey.stet searches the same sharings, and is proved to find the best. But
// it shaves the realms for each, which is too slow for all of a wedding's fits. This one first
// rules out most of them by counting contacts, takes the first of any equals, and isn't proved to
// miss none. wedding.tests checks that the two agree at every wedding's best fit.
fn longest_sharing(courtship: Courtship, to_beat: Int) -> Docking? {
  claim if result is some(docking) {
    docking.courtship.is_between(courtship.home.chart, courtship.visitor.chart)
  }

  overlaps = courtship.overlaps()
  possible = contacts(courtship.home.land, courtship.visiting_land()).map(edge => Contact {
    edge,
    home_tile: share_of(edge.tile, overlaps),
    visitor_tile: share_of(edge.beyond(), overlaps),
  })

  var best: Docking? = none, steps = to_beat
  for home_gives in 0..(1 << overlaps.size) {
    if not is_affordable(courtship, home_gives, overlaps.size) { continue }
    if possible.count(contact => contact.survives(home_gives)) <= steps { continue }
    edges = possible.filter(contact => contact.survives(home_gives)).map(contact => contact.edge)
    if longest_line(edges).size <= steps { continue }

    docking = Docking.of(shared_out(courtship, overlaps, home_gives)) catch _ { continue }
    if docking.steps() > steps { (steps, best) = (docking.steps(), docking) }
  }

  best
}

fn share_of(place: Hex, overlaps: [Hex]) -> Share { 1 << (overlaps.find(place) else return 0) }

fn Contact.survives(self, home_gives: Share) -> Bool {
  (@home_tile & home_gives) == 0 and (@visitor_tile & ~home_gives) == 0
}

fn is_affordable(courtship: Courtship, home_gives: Share, overlaps: Int) -> Bool {
  home_cost = home_gives.count_ones()
  home_cost <= courtship.home.chart.allowance
    and overlaps - home_cost <= courtship.visitor.chart.allowance
}

// A cut that a family refuses is left out, and then the realms still overlap.
fn shared_out(courtship: Courtship, overlaps: [Hex], home_gives: Share) -> Courtship {
  var home_cuts = List<Hex>(), visitor_cuts = List<Hex>()
  for place in overlaps {
    if (share_of(place, overlaps) & home_gives) != 0 {
      home_cuts.push(place)
    } else {
      visitor_cuts.push(courtship.pose.tile_at(place))
    }
  }

  Courtship {
    home: Realm.with_cuts(courtship.home.chart, home_cuts),
    visitor: Realm.with_cuts(courtship.visitor.chart, visitor_cuts),
    pose: courtship.pose,
  }
}
