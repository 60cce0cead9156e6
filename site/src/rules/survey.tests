import ./courtship { Family }
import ./hex { Turn }
import ./samples { Coasts, at, poses_within, two_bars }
import ./wedding { Number, Wedding }

fn survey_at(number: Number, pose: Pose) -> Survey {
  wedding = Wedding(number)
  Survey.of(wedding.home, wedding.visitor, pose)
}

// The steps, and the places that each family loses.
data Figures { steps: Int, green: Set<Hex>, purple: Set<Hex> }

fn figures_of(docking: Docking) -> Figures {
  scars = Family.all.map(family => Set.of(docking.courtship.scars(family)))
  expect Family.all.map(family => docking.loss(family)) == scars.map(places => places.size)
  Figures { steps: docking.steps(), green: scars[0], purple: scars[1] }
}

fn figures(survey: Survey) -> Figures? {
  :worth(docking) = survey else return none
  figures_of(docking)
}

fn worth(steps: Int, green: [Hex], purple: [Hex]) -> Figures {
  Figures { steps, green: Set.of(green), purple: Set.of(purple) }
}

test "a family that would lose a landmark is spared" {
  expect figures(survey_at(1, Pose {})) == worth(17, [at(1, 4)], [at(3, 2)])
}

test "a fit has no worth if the realms don't touch, or a tower lies on an orchard" {
  expect survey_at(1, Pose { at: at(9, 0) }) == :apart
  expect survey_at(1, Pose { turn: 1, at: at(7, -3) }) == :no_sharing
}

test "realms that touch without overlapping are worth their seam" {
  bars = two_bars(at(0, 1))
  expect figures(Survey.of(bars.home.chart, bars.visitor.chart, bars.pose)) == worth(7, [], [])
}

test "a realm that lies wholly on another has no sharing" {
  chart = Wedding(12).home
  expect Survey.of(chart, chart, Pose {}) == :no_sharing
}

test "land that falls is counted" {
  expect figures(survey_at(2, Pose { turn: 2, at: at(4, -7) }))
    == worth(14, [at(1, -3), at(2, -4)], [at(3, -1)])
}

test "among equal dances, the fewest tiles are lost" {
  expect figures(survey_at(2, Pose { at: at(1, 0) })) == worth(9, [at(2, -4), at(2, -1)], [])
}

test "among equal losses, green keeps the first tile, and one cut can open the way to another" {
  green = [at(-4, 2), at(-3, 4), at(0, 5), at(-3, 6)]
  purple = [at(1, 3), at(-4, 3), at(-5, 4), at(-5, 3)]
  expect figures(survey_at(12, Pose { turn: 2, at: at(0, 9) })) == worth(32, green, purple)
}

// Tries each tile again and again, as a player might. It's none if one of them won't go.
fn model_shaving(chart: Chart, tiles: [Hex]) -> Realm? {
  var realm = Realm(chart)
  for _ in tiles {
    for tile in tiles {
      realm.shave(tile) catch _ { continue }
    }
  }

  if tiles.all(tile => not realm.land.has(tile)) { realm } else { none }
}

// A slow model of README.md's rules for surveys. It counts through the sharings in binary, with a 1
// where green gives way and the first place as the highest digit, so the earliest of any equals
// wins.
fn model(wedding: Wedding, pose: Pose) -> Figures? {
  places = wedding.home.land
    .filter(place => wedding.visitor.land.has(pose.tile_at(place)))
    .sorted_by(place => 1000 * place.r + place.q)
  if places.size > wedding.home.allowance + wedding.visitor.allowance { return none }

  var all = List<Figures>()
  for sharing in 0..(1 << places.size) {
    var green = List<Hex>(), purple = List<Hex>()
    for i, place in places {
      digit = (sharing >> (places.size - 1 - i)) & 1
      if digit == 1 { green.push(place) } else { purple.push(pose.tile_at(place)) }
    }

    home = model_shaving(wedding.home, green) else continue
    visitor = model_shaving(wedding.visitor, purple) else continue
    all.push(figures_of(Docking.of(Courtship { home, visitor, pose }) catch _ { continue }))
  }

  all.sorted_by(one => (-one.steps, one.green.size + one.purple.size)).first()
}

fn compare_with_model(wedding: Wedding, pose: Pose) {
  expected = model(wedding, pose)
  expect figures(Survey.of(wedding.home, wedding.visitor, pose)) == expected
  expect can_be_shared(wedding.home, wedding.visitor, pose) == (expected is not none)
}

test "at every fit of the first two weddings, the survey agrees with a slow model" {
  set_time_limit(2m)
  wedding = Wedding(each(1, 2))
  for pose in poses_within(14, turns: [each(0..6)]) { compare_with_model(wedding, pose) }
}

test "the survey agrees with the model where any two tiles of any wedding are laid together" (
  number: Number,
  turn: Turn,
  picks: (u8, u8),
) {
  set_time_limit(2m)
  wedding = Wedding(number)
  compare_with_model(wedding, Coasts.of(wedding).laid_together(picks.0, picks.1, turn).pose)
}
