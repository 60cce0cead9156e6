import ./matchmaker { best_docking }
import ./samples { at }

test "the first wedding docks as it's drawn, once each family gives a tile" {
  wedding = Wedding(1)
  best = best_docking(wedding.home, wedding.visitor)
  expect best.steps() == 17 and best.courtship.pose == Pose {}
  expect best.courtship.scars(:home) == [at(1, 4)] and best.courtship.scars(:visitor) == [at(3, 2)]
}

test "every wedding opens with the realms apart, and has a long dance to find" (number: Number) {
  wedding = Wedding(number)
  expect wedding.opening(at(1, 0)).gap() == 3 and wedding.opening(at(-1, 2)).gap() >= 3
  expect best_docking(wedding.home, wedding.visitor).steps() >= recipe(number).seam
}

test "a number always gives the same wedding" {
  expect Wedding(7) == Wedding(7) and Wedding(7).home != Wedding(8).home
  expect couple(1) == "Rosalind & Casimir" and realm_name(1, :visitor) == "Heatherhigh"
}
