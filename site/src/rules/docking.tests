import ./samples { at, two_bars }

test "realms that lie side by side dock along their whole length" {
  expect Docking.of(two_bars(at(0, 1))).steps() == 7
  expect Docking.of(two_bars(at(4, 0))).steps() == 1
}

test "realms that don't touch can't dock" { expect Docking.of(two_bars(at(0, 2))) fails :apart }

test "realms that overlap dock only once the overlap has been shaved" {
  var courtship = two_bars(at(5, 0), turn: 3)
  expect Docking.of(courtship) fails :overlapping(2)
  _ = courtship.trim_at(at(2, 0))
  expect Docking.of(courtship).steps() == 1
}

test "the seam can be traced on a turned realm's own chart" {
  docking = Docking.of(two_bars(at(3, 1), turn: 1))
  expect docking.seam_on(:home) == [Edge { tile: at(3, 0), side: :south_east }]
  expect docking.seam_on(:visitor) == [Edge { tile: at(-1, 0), side: :east }]
}
