// One family's realm, and what may be shaved from it.
import ./chart { Chart, Landmark }
import ./hex { Hex }
import ./land {
  faces_the_sky, has_all_beside, has_no_repeats, missing_tiles_add_up, is_coast, is_one_piece,
  is_whole_piece, is_same_land, is_within, joined_land_stays_together, piece_around,
}

pub type Realm {
  pub readonly chart: Chart,
  pub readonly land: List<Hex>,  // What's left of the chart's land.
  pub readonly cuts: List<Hex>,  // The tiles that were shaved, but not those that fell with them.
}
  // No landmark is ever removed, or detached from the rest of the realm.
  claim every landmark in @chart.landmarks { @land.has(landmark.tile) }
  claim is_one_piece(@land) and has_no_repeats(@land)
  // Every tile that has gone counts against the allowance, however it went.
  claim @chart.land.count(tile => not @land.has(tile)) <= @chart.allowance
  claim every tile in @land { @chart.land.has(tile) }
  // The cuts account for all that has gone, and each was on the coast when it was made.
  claim every cut in @cuts { @chart.land.has(cut) and not @land.has(cut) }
  claim is_whole_piece(@land, uncut(@chart, @cuts))
  claim every i in 0..@cuts.size { faces_the_sky(@cuts[i], uncut(@chart, @cuts[..i])) }

spec fn uncut(chart: Chart, cuts: [Hex]) -> [Hex] { chart.land.filter(tile => not cuts.has(tile)) }

// Why a family won't have a tile shaved.
pub type Refusal =
  | no_land
  | removes(Landmark)
  | inland
  | detaches(Landmark)
  | too_costly(cost: Int, left: Int)

pub fn Realm.new(take chart: Chart) -> Realm {
  claim result.chart == old chart and result.land == result.chart.land

  Realm { land: copy chart.land, cuts: [], chart }
}

// Land only falls with a cut, so a realm that has no cuts has lost nothing.
pub fn Realm.is_whole(self) -> Bool {
  claim result == is_same_land(@land, @chart.land)

  prove if @cuts.is_empty() { is_within(@chart.land, @land) } by {
    joined_land_stays_together(@chart.land, @land, uncut(@chart, @cuts), @chart.seat())
  }

  @cuts.is_empty()
}

// The tiles that have been shaved or have fallen.
pub fn Realm.lost(self) -> List<Hex> {
  claim every tile: Hex {
    result.has(tile) == (@chart.land.has(tile) and not @land.has(tile))
  }

  @chart.land.filter(tile => not @land.has(tile))
}

pub fn Realm.allowance_left(self) -> Int {
  claim result == @chart.allowance - @chart.land.count(tile => not @land.has(tile))
  claim result == @chart.allowance - (@chart.land.size - @land.size)

  proof missing_tiles_add_up(@land, @chart.land)
  @chart.allowance - @lost().size
}

// What's left, as a chart of its own. Shaving that is like shaving this realm further.
pub fn Realm.remainder(self) -> Chart {
  claim is_same_land(result.land, @land) and result.landmarks == @chart.landmarks
  claim result.allowance == @allowance_left()
  claim if @is_whole() { result == @chart }

  // This saves working out a whole realm's chart again, which might list its land in another order.
  if @is_whole() { return @chart }
  Chart.of(@land, @chart.landmarks, @allowance_left()) else panic("a realm is in one piece")
}

// The family would be content to be left with this land.
spec fn is_enough(kept: [Hex], chart: Chart) -> Bool {
  is_one_piece(kept)
    and (every landmark in chart.landmarks { kept.has(landmark.tile) })
    and chart.land.count(tile => not kept.has(tile)) <= chart.allowance
}

// This land would still be joined to the family's seat if the tile were gone.
spec fn Realm.holds_without(self, tile: Hex, kept: [Hex]) -> Bool {
  is_within(kept, @land) and not kept.has(tile) and is_one_piece(kept) and kept.has(@chart.seat())
}

// The tile is on the coast, and there's some way for the family to do without it.
pub spec fn Realm.can_spare(self, tile: Hex) -> Bool {
  @land.has(tile) and faces_the_sky(tile, @land) and any kept: List<Hex> {
    is_within(kept, @land) and not kept.has(tile) and is_enough(kept, @chart)
  }
}

// Shaves one tile from the coast. Any plain land that hung from it falls too, and is counted.
pub fn Realm.shave(edit self, tile: Hex) fails Refusal {
  claim succeeds == (old self).can_spare(tile)
  claim @chart == old @chart
  claim if fails { identical(self, old self) } else { not @land.has(tile) }
  claim if succeeds { @cuts == old @cuts + [tile] }
  claim every kept in @land { (old @land).has(kept) }

  // No other tile goes, unless it no longer touches anything that's left.
  spec others = (old @land).filter(other => other != tile)
  claim if succeeds {
    every kept in @land { has_all_beside(@land, kept, others) }
  }

  claim if succeeds {
    every kept: List<Hex> {
      if (old self).holds_without(tile, kept) { is_within(kept, @land) }
    }
  }

  // The reason that's given for a refusal is true.
  claim if fails :no_land { not @land.has(tile) }
  claim if fails :removes(landmark) { @chart.landmarks.has(landmark) and landmark.tile == tile }
  claim if fails :inland { @land.has(tile) and not faces_the_sky(tile, @land) }
  claim if fails :detaches(landmark) {
    @chart.landmarks.has(landmark) and every kept: List<Hex> {
      if (old self).holds_without(tile, kept) { not kept.has(landmark.tile) }
    }
  }

  claim if fails :too_costly(cost, left) {
    left == @allowance_left() and cost > left and every kept: List<Hex> {
      if (old self).holds_without(tile, kept) and has_no_repeats(kept) {
        @land.size - kept.size >= cost
      }
    }
  }

  claim if fails :too_costly(cost, _) {
    any kept: List<Hex> {
      (old self).holds_without(tile, kept)
        and has_no_repeats(kept)
        and @land.size - kept.size == cost
    }
  }

  if not @land.has(tile) { fail Refusal.no_land }
  if @chart.landmark_on(tile) is some(landmark) { fail Refusal.removes(landmark) }
  if not is_coast(tile, @land) { fail Refusal.inland }

  rest = piece_around(@chart.seat(), @land.filter(other => other != tile))
  prove every kept: List<Hex> {
    if @holds_without(tile, kept) { is_within(kept, rest) }
  } by {
    joined_land_stays_together(kept, rest, others, @chart.seat())
  }

  if @chart.landmarks.first_where(landmark => not rest.has(landmark.tile)) is some(landmark) {
    fail Refusal.detaches(landmark)
  }

  if @chart.land.count(charted => not rest.has(charted)) > @chart.allowance {
    proof missing_tiles_add_up(rest, @chart.land)
    prove every kept: List<Hex> {
      if is_within(kept, rest) and has_no_repeats(kept) { kept.size <= rest.size }
    } by {
      missing_tiles_add_up(kept, rest)
    }

    fail Refusal.too_costly(cost: @land.size - rest.size, left: @allowance_left())
  }

  spec standing = uncut(@chart, @cuts)
  prove every kept in rest { has_all_beside(@land, kept, standing) }
  @land = rest
  @cuts.push(tile)
  prove every other in uncut(@chart, @cuts) { other != tile and standing.has(other) }
}

// The realm has all the land that can be reached from its seat without crossing one of these cuts.
spec fn Realm.lost_only_to(self, cuts: [Hex]) -> Bool {
  every kept: List<Hex> {
    if is_within(kept, uncut(@chart, cuts)) and is_one_piece(kept) and kept.has(@chart.seat()) {
      is_within(kept, @land)
    }
  }
}

pub spec fn Realm.is_made_by(self, chart: Chart, cuts: [Hex]) -> Bool {
  @chart == chart and @cuts == cuts
}

// The family would allow this cut, and would still have the tile `sparing` afterward.
spec fn Realm.can_spare_keeping(self, cut: Hex, sparing: Hex?) -> Bool {
  @can_spare(cut)
    and if sparing is some(tile) {
      any kept: List<Hex> { @holds_without(cut, kept) and kept.has(tile) }
    }
}

// A realm with as many of these cuts as its family allows, leaving out any that would take the
// tile `sparing`. One cut can open the way to another, so their order doesn't matter.
pub fn Realm.with_cuts(chart: Chart, cuts: [Hex], sparing: Hex? = none) -> Realm {
  claim result.chart == chart and result.lost_only_to(cuts)
  claim if sparing is some(tile) and chart.land.has(tile) { result.land.has(tile) }

  claim every cut in cuts { not result.can_spare_keeping(cut, sparing) }
  claim is_within(result.cuts, cuts)

  // A realm's own cuts make that realm again.
  claim every original: Realm {
    if sparing is none and original.is_made_by(chart, cuts) {
      is_same_land(result.land, original.land)
    }
  } by {
    the_same_cuts_leave_the_same_land(original, result)
  }

  spec is_replay = sparing is none and are_some_realms_cuts(chart, cuts)
  var realm = Realm(copy chart)
  loop {
    made = realm.cuts.size
    for at, cut in cuts {
      invariant realm.chart == chart and realm.lost_only_to(cuts)
      invariant if is_replay { realm.is_without(cuts[..at]) }
      invariant if realm.cuts.size == made {
        every tried in cuts[..at] { not realm.can_spare_keeping(tried, sparing) }
      }

      prove if is_replay and realm.land.has(cut) { realm.can_spare(cut) } by {
        cuts_can_be_made_again(realm, cuts, at)
      }

      var shaved = copy realm
      shaved.shave(cut) catch _ { continue }
      if sparing is some(tile) and not shaved.land.has(tile) { continue }
      realm = shaved
    }

    if realm.cuts.size == made { return realm }
  }
}

// The realm that has given up all of these tiles, or none if its family refuses any of them.
pub fn Realm.without(chart: Chart, tiles: [Hex]) -> Realm? {
  claim if result is some(realm) { realm.chart == chart and is_within(realm.cuts, tiles) }

  // No more goes than has to.
  claim every other: Realm {
    if result is some(realm) and other.chart == chart and other.is_without(tiles) {
      is_within(other.land, realm.land)
    }
  } by {
    prove if other.chart == chart and other.is_without(tiles) {
      is_within(other.land, uncut(chart, tiles)) and other.land.has(chart.seat())
    }
  }

  // If cutting some of them would do, in any order, this finds the land that would be left.
  claim every other: Realm {
    if other.chart == chart and is_within(other.cuts, tiles) and other.is_without(tiles) {
      result is some(realm) and is_same_land(realm.land, other.land)
    }
  }

  realm = Realm.with_cuts(chart, tiles)
  prove every other: Realm {
    if other.chart == chart and is_within(other.cuts, tiles) and other.is_without(tiles) {
      is_same_land(realm.land, other.land)
    }
  } by {
    prove is_within(other.land, uncut(chart, tiles)) and other.land.has(chart.seat())
    no_cut_is_left(realm, other, other.cuts.size)
    joined_land_stays_together(realm.land, other.land, uncut(chart, other.cuts), chart.seat())
  }

  if tiles.any(tile => realm.land.has(tile)) { none } else { realm }
}

// A realm that has all of another's land, and can spare none of its cuts, has made them all.
proof fn no_cut_is_left(realm: Realm, other: Realm, count: Int) {
  require realm.chart == other.chart and is_within(other.land, realm.land)
  require every cut in other.cuts { not realm.can_spare(cut) }
  require 0 <= count <= other.cuts.size
  claim realm.is_without(other.cuts[..count])

  if count > 0 {
    no_cut_is_left(realm, other, count - 1)
    spec (cut, before) = (other.cuts[count - 1], other.cuts[..count - 1])
    prove is_within(realm.land, uncut(realm.chart, before))
    prove faces_the_sky(cut, realm.land)

    // The other's land shows that the family can do without the tile.
    prove is_enough(other.land, realm.chart) and not other.land.has(cut)
    prove not realm.land.has(cut)
  }
}

// Puts a tile back, and takes back any cut that depended on its being gone.
pub fn Realm.restore(edit self, tile: Hex) {
  claim @chart == old @chart
  claim if @chart.land.has(tile) { @land.has(tile) }
  claim is_within(old @land, @land)

  // A cut is only taken back if it would now be refused, or would take the tile away again.
  claim every cut in old @cuts { not @can_spare_keeping(cut, tile) }

  prove is_within(@land, uncut(@chart, @cuts)) and @land.has(@chart.seat())
  self = Realm.with_cuts(@chart, @cuts, sparing: tile)
}

spec fn are_some_realms_cuts(chart: Chart, cuts: [Hex]) -> Bool {
  any original: Realm { original.is_made_by(chart, cuts) }
}

pub spec fn Realm.is_without(self, tiles: [Hex]) -> Bool {
  every tile in tiles { not @land.has(tile) }
}

// Once the cuts before it are gone, a cut is on the coast again, and the original's land shows that
// the family can do without it.
proof fn cuts_can_be_made_again(realm: Realm, cuts: [Hex], at: Int) {
  require are_some_realms_cuts(realm.chart, cuts) and realm.lost_only_to(cuts)
  require 0 <= at < cuts.size and realm.land.has(cuts[at]) and realm.is_without(cuts[..at])
  claim realm.can_spare(cuts[at])

  prove is_within(realm.land, uncut(realm.chart, cuts[..at]))
  prove faces_the_sky(cuts[at], uncut(realm.chart, cuts[..at]))
  prove faces_the_sky(cuts[at], realm.land)
  prove every original: Realm {
    if original.is_made_by(realm.chart, cuts) { realm.can_spare(cuts[at]) }
  } by {
    prove is_within(original.land, uncut(realm.chart, cuts))
      and original.land.has(realm.chart.seat())
    prove is_within(original.land, realm.land) and not original.land.has(cuts[at])
    prove is_enough(original.land, realm.chart)
  }
}

proof fn the_same_cuts_leave_the_same_land(original: Realm, realm: Realm) {
  require realm.chart == original.chart
  require realm.lost_only_to(original.cuts) and realm.is_without(original.cuts)
  claim is_same_land(realm.land, original.land)

  spec (land, seat) = (uncut(original.chart, original.cuts), original.chart.seat())
  prove is_within(original.land, land) and original.land.has(seat)
  joined_land_stays_together(realm.land, original.land, land, seat)
}
