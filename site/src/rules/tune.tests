import ./docking { Docking }
import ./hex { Hex }
import ./land { coastline }
import ./samples { at, two_bars }

test "a straight seam rocks between two notes, and a cape climbs" {
  expect tune_of(Docking.of(two_bars(at(0, 1))).seam) == [7, 9, 7, 9, 7, 9, 7]
  expect tune_of(coastline([Hex {}])) == [7, 9, 12, 14, 16, 19]
}

test "a tune turns back at the ends of the scale" {
  expect [-2, -1, 0, 9, 10, 11].map(bounced) == [2, 1, 0, 9, 8, 7]
}
