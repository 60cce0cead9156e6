import ./hex { touch }
import ./samples { at, realm_of }
import ./wedding { Wedding }

// The orchard hangs from (3, 1), and (0, 4) hangs from (0, 3). Only (1, 1) is inland.
fn sample(allowance: Size) -> Realm {
  drawing = """
    . T o . . .
     o o o o A
    o o o . . .
     . o . . .
    . . o . . .
    """
  realm_of(drawing, allowance)
}

test "a tile of coast is shaved for one unit" {
  var realm = sample(3)
  realm.shave(at(2, 0))
  expect realm.lost() == [at(2, 0)] and realm.allowance_left() == 2
  expect realm.shave(at(2, 0)) fails :no_land
}

test "a landmark can't be shaved or cut adrift" {
  var realm = sample(9)
  expect realm.shave(at(1, 0)) fails :removes(Landmark { kind: :tower, .. })
  expect realm.shave(at(4, 1)) fails :removes(Landmark { kind: :orchard, .. })
  expect realm.shave(at(3, 1)) fails :detaches(Landmark { kind: :orchard, .. })
  expect realm == sample(9)
}

test "the seat can't be cut adrift either" {
  var realm = realm_of("T o o o A", 9)
  expect realm.shave(at(1, 0)) fails :detaches(_)
}

test "an inland tile can only be shaved once the sky has reached it" {
  var realm = sample(3)
  expect realm.shave(at(1, 1)) fails :inland
  realm.shave(at(0, 1))
  realm.shave(at(1, 1))
  expect realm.allowance_left() == 1
}

test "plain land that's cut loose falls, and is counted" {
  var realm = sample(2)
  realm.shave(at(0, 3))
  expect Set.of(realm.lost()) == Set.of([at(0, 3), at(0, 4)])
  expect realm.shave(at(2, 0)) fails :too_costly(cost: 1, left: 0)

  var thrifty = sample(1)
  expect thrifty.shave(at(0, 3)) fails :too_costly(cost: 2, left: 1)
}

test "restoring a tile refunds it, and leaves other cuts alone" {
  var realm = Realm.with_cuts(sample(3).chart, [at(2, 0), at(0, 4)])
  realm.restore(at(2, 0))
  expect realm.lost() == [at(0, 4)] and realm.allowance_left() == 2
}

test "restoring a fallen tile brings back what it hung from" {
  var realm = Realm.with_cuts(sample(3).chart, [at(0, 3)])
  realm.restore(at(0, 4))
  expect realm.lost().is_empty()
}

test "restoring the coast leaves no hole behind it" {
  var realm = Realm.with_cuts(sample(3).chart, [at(1, 1), at(0, 1)])
  expect realm.allowance_left() == 1
  realm.restore(at(0, 1))
  expect realm.lost().is_empty()
}

// A slow model of a cut. It gives the land that would be left, or none if the cut is refused.
fn model_cut(chart: Chart, land: [Hex], tile: Hex) -> Set<Hex>? {
  if not land.has(tile) or land.count(other => touch(tile, other)) == 6 { return none }
  others = land.filter(other => other != tile)
  var held = others.filter(other => other == chart.landmarks[chart.landmarks.size - 1].tile)
  for _ in land {
    held = others.filter(a => held.any(b => a == b or touch(a, b)))
  }

  if chart.landmarks.any(landmark => not held.has(landmark.tile)) { return none }
  if chart.land.size - held.size > chart.allowance { return none }
  Set.of(held)
}

test "a cut is refused only when a slow model refuses it" (picks: List<u8>, allowance: u8) {
  var realm = each(sample(allowance % 10), Realm(Wedding(7).visitor))
  for pick in picks {
    tile = realm.chart.land[pick % realm.chart.land.size]
    expected = model_cut(realm.chart, realm.land, tile)
    realm.shave(tile) catch _ {
      expect expected is none
      continue
    }

    expect expected == Set.of(realm.land)
  }
}

test "restoring takes back just the cuts that can't stand without the tile" (picks: [u8; 8]) {
  chart = sample(9).chart
  shaved = Realm.with_cuts(chart, picks.map(pick => chart.land[pick % chart.land.size]))
  for tile in shaved.lost() {
    var realm = copy shaved
    realm.restore(tile)
    for cut in shaved.cuts {
      left = model_cut(chart, realm.land, cut) else continue
      expect not left.has(tile)
    }
  }
}
