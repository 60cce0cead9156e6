import ./docking { Docking }
import ./matchmaker { best_docking }
import ./published { best_steps }
import ./samples { at }
import ./survey { Survey }

test "the first wedding docks as it's drawn, once each family gives a tile" {
  wedding = Wedding(1)
  best = best_docking(wedding.home, wedding.visitor)
  expect best.steps() == 17 and best.courtship.pose == Pose {}
  expect best.courtship.scars(:home) == [at(1, 4)] and best.courtship.scars(:visitor) == [at(3, 2)]
}

test "every wedding opens with the realms apart, and has a long dance to find" {
  set_time_limit(2m)
  wedding = Wedding(each(1..=last_number))
  expect wedding.opening(at(1, 0)).gap() == 3 and wedding.opening(at(-1, 2)).gap() >= 3
  expect best_steps(wedding.number) >= recipe(wedding.number).seam
}

test "a number always gives the same wedding" {
  expect Wedding(7) == Wedding(7) and Wedding(7).home != Wedding(8).home
  expect couple(1) == "Rosalind & Casimir" and realm_name(1, :visitor) == "Heatherhigh"
}

// Taps a place until the family has given up its tile there, unless the realms no longer overlap.
fn settle(edit courtship: Courtship, place: Hex, family: Family) {
  if not courtship.overlaps().has(place) { return }
  if courtship.trim_at(place).shaved != family { _ = courtship.trim_at(place) }
}

fn steps_by_tapping(wedding: Wedding, best: Courtship) -> Int {
  var courtship = Courtship { ..wedding.opening(at(1, 0)), pose: best.pose }
  for tile in best.visitor.cuts { settle(edit courtship, best.pose.place(tile), :visitor) }
  for tile in best.home.cuts { settle(edit courtship, tile, :home) }
  (Docking.of(courtship) catch _ { return 0 }).steps()
}

test "every wedding's best is as published, and a player can match it by taps or by a survey" {
  set_time_limit(10m)
  wedding = Wedding(each(1..=last_number))
  best = best_docking(wedding.home, wedding.visitor)
  expect best.steps() == best_steps(wedding.number)
  expect steps_by_tapping(wedding, best.courtship) >= best.steps()
  expect Survey.of(wedding.home, wedding.visitor, best.courtship.pose) is :worth(surveyed)
    and surveyed.steps() == best.steps()
}

// These figures came from the search. If they change, saved albums and shared links no longer
// match.
test "the first season stays as it was published" {
  weddings = List.filled_by(season_length, i => Wedding(Number(i + 1)))
  expect weddings.map(wedding => best_docking(wedding.home, wedding.visitor).steps())
    == [17, 23, 27, 23, 32, 32, 29, 26, 37, 32, 36, 32]
}
