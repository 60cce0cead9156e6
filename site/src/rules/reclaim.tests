import random
import ./courtship { Family }
import ./hex { Pose, touch }
import ./samples { Coasts, at, realm_of, two_bars }
import ./seam { longest_stretch }
import ./wedding { Wedding }

// Shaves each family's land at these places in the sky, and docks.
fn docked(whole: Courtship, green: [Hex], purple: [Hex]) -> Docking {
  var courtship = copy whole
  for place in green { courtship.home.shave(place) }
  for place in purple { courtship.visitor.shave(whole.pose.tile_at(place)) }
  Docking.of(courtship)
}

// The places that the home family and the visitor have lost.
fn scars(docking: Docking) -> (List<Hex>, List<Hex>) {
  (docking.courtship.scars(:home), docking.courtship.scars(:visitor))
}

test "land in open sky comes back, whether it was shaved or fell" {
  before = docked(two_bars(at(0, 1)), [at(2, 0)], [at(3, 1)])
  after = with_land_back(before)
  expect before.steps() == 3 and after.steps() == 7
  expect after.courtship == two_bars(at(0, 1))
}

test "a tile that the other realm stands on stays lost, and so does what hung from it" {
  before = docked(two_bars(at(2, 0), turn: 1), [at(3, 0), at(2, 0)], [])
  expect with_land_back(before) == before
}

test "a cut comes back though the other realm stands on a tile that fell with it" {
  hook = Courtship {
    ..two_bars(at(0, 0)),
    visitor: realm_of("A o o\n . . o", 0),
    pose: Pose { at: at(1, -1) },
  }

  before = docked(hook, [at(2, 0)], [])
  expect scars(before).0 == [at(2, 0), at(3, 0)]
  after = with_land_back(before)
  expect scars(after).0 == [at(3, 0)] and after.courtship.home.cuts == [at(3, 0)]
}

test "a tile that still has nothing to hang from isn't made a cut" {
  whole = Courtship { ..two_bars(at(3, 0), turn: 1), home: realm_of("o T o o o", 3) }
  after = with_land_back(docked(whole, [at(0, 0), at(3, 0)], []))
  expect scars(after).0 == [at(3, 0), at(4, 0)] and after.courtship.home.cuts == [at(3, 0)]
}

test "a family that gets nothing back keeps its cuts as they were made" {
  before = docked(two_bars(at(2, 0), turn: 1), [at(3, 0), at(2, 0)], [at(2, 3)])
  after = with_land_back(before).courtship
  expect after.home.cuts == [at(3, 0), at(2, 0)] and after.visitor.lost().is_empty()
}

// Both families shave (1, 1), and dock as they're drawn. This gives the scars that are left.
fn contest(green: Str, purple: Str) -> (List<Hex>, List<Hex>) {
  whole = Courtship { home: realm_of(green, 2), visitor: realm_of(purple, 2), pose: Pose {} }
  scars(with_land_back(docked(whole, [at(1, 1)], [at(1, 1)])))
}

test "a place that both have lost goes where the most tiles come back" {
  // Purple's (0, 2) hangs from it. Green would get only one tile, though for a longer dance.
  expect contest("T o . .\n . o . .", ". . o A\n . o o .\n. o . . .") == ([at(1, 1)], [])
}

test "among equal returns, a place goes where the dance is longer, and then to green" {
  expect contest("T o . .\n o o . .", ". . o A\n . o . .") == ([at(1, 1)], [])
  expect contest("T o . .\n . o . .", ". . o A\n . o . .") == ([], [at(1, 1)])
}

// The land that a family has once it has taken back, tile by tile, whatever touches its land and
// isn't barred. All of them are places in the sky.
fn model_growth(land: [Hex], lost: [Hex], barred: [Hex]) -> List<Hex> {
  var grown = land.map(place => place)
  for _ in lost {
    for place in lost {
      if not barred.has(place)
          and not grown.has(place)
          and grown.any(other => touch(place, other)) {
        grown.push(place)
      }
    }
  }

  grown
}

// A slow model of README.md's rules for land that comes back. It gives each land that the two may
// be left with, which is more than one only if they have both lost some place.
fn model(courtship: Courtship) -> List<(List<Hex>, List<Hex>)> {
  (green, purple) = (courtship.home.land, courtship.visiting_land())
  contested = courtship.scars(:home).filter(place => courtship.scars(:visitor).has(place))
  List.filled_by(1 << contested.size, way => {
    var barred = copy purple
    for i, place in contested {
      if ((way >> i) & 1) == 1 { barred.push(place) }
    }

    ours = model_growth(green, courtship.scars(:home), barred)
    (ours, model_growth(purple, courtship.scars(:visitor), ours))
  })
}

// Lays two coasts together, and shaves at random around where they meet.
fn random_courtship(wedding: Wedding, edit rng: random.Rng) -> Courtship {
  coasts = Coasts.of(wedding)
  (green_pick, purple_pick) = (rng.below(coasts.green.size), rng.below(coasts.purple.size))
  var courtship = coasts.laid_together(green_pick, purple_pick, rng.below(6))
  overlaps = courtship.overlaps()
  near = overlaps + overlaps + coasts.green[green_pick].neighbors()
  for _ in 0..10 {
    family = Family.all[rng.below(2)]
    cut = courtship.pose_of(family).tile_at(near[rng.below(near.size)])
    courtship.realm(family).shave(cut) catch _ { continue }
  }

  courtship
}

test "the land that comes back is what a slow model gives, and then no more does" {
  set_time_limit(2m)
  wedding = Wedding(each(1..=12))
  var rng = random.new(wedding.number), returns = 0, contests = 0
  for _ in 0..600 {
    before = Docking.of(random_courtship(wedding, edit rng)) catch _ { continue }
    after = with_land_back(before)
    ways = model(before.courtship)
    ranks = ways.map(
      ((ours, theirs)) => (ours.size + theirs.size, longest_stretch(ours, theirs).size, ours.size)
    )
    (green, purple) = (after.courtship.home.land, after.courtship.visiting_land())
    expect ways.any(
      ((ours, theirs)) => Set.of(ours) == Set.of(green) and Set.of(theirs) == Set.of(purple)
    )
    expect ranks.max() == (green.size + purple.size, after.steps(), green.size)
    expect with_land_back(after) == after
    if after != before { returns += 1 }
    if ways.size > 1 { contests += 1 }
  }

  expect returns > 0 and contests > 0
}
