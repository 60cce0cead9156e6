test "a tile has six neighbors, clockwise from the east" {
  expect Hex { q: 2, r: -1 }.neighbors().map(tile => (tile.q, tile.r))
    == [(3, -1), (2, 0), (1, 0), (1, -1), (2, -2), (3, -2)]
}

test "a sixth of a turn takes each side to the next" (side: Side) {
  expect Hex {}.across(side).turned(1) == Hex {}.across(side.next())
  expect side.next().previous() == side
}

test "a larger turn is the same as that many sixths" (q: i8, r: i8, turn: Turn) {
  var tile = Hex { q, r }
  for _ in 0..turn { tile = tile.turned(1) }
  expect Hex { q, r }.turned(turn) == tile
}

test "a pose turns first, and then slides" {
  pose = Pose { turn: 1, at: Hex { q: 10, r: 20 } }
  expect pose.place(Hex { q: 2, r: 0 }) == Hex { q: 10, r: 22 }
  expect pose.tile_at(Hex { q: 10, r: 22 }) == Hex { q: 2, r: 0 }
}

test "distance counts the sides that are crossed" {
  expect Hex { q: 1, r: 1 }.distance_to(Hex { q: 3, r: -1 }) == 2
  expect Hex { q: 1, r: 1 }.distance_to(Hex { q: 3, r: 3 }) == 4
}
