import ../rules/edge { Edge }
import ../rules/hex { Side }

test "every point near a tile's center is in that tile" (q: i8, r: i8, degrees: u16) {
  tile = Hex { q, r }
  expect tile_under(center_of(tile) + Point { x: 17.0 }.rotated(F64(degrees))) == tile
}

test "a tap on the middle half of a tile goes to that tile, at any zoom" (
  likely: List<Side>,
  reach: u8,
  degrees: u16,
) {
  tile = Hex { q: 2, r: -1 }
  point = center_of(tile) + Point { x: each(0.0, 8.5) }.rotated(F64(degrees))
  expect tile_aimed_at(point, likely.map(side => tile.across(side)), F64(reach)) == tile
}

test "a turn of the grid is sixty degrees of the picture" {
  tile = Hex { q: 3, r: -1 }
  expect (center_of(tile.turned(1)) - center_of(tile).rotated(60.0)).length() < 0.001
}

test "an eastern edge runs down the right of its tile" {
  edge = Edge { tile: Hex {}, side: :east }
  expect point_of(edge.start()).svg() == "17.3 -10.0" and point_of(edge.end()).svg() == "17.3 10.0"
}

test "a frame is centered in a box of another shape" {
  frame = Frame { low: Point { x: 100.0 }, high: Point { x: 200.0, y: 50.0 } }
  expect frame.point_at(Point { y: 150.0 }, Point { x: 200.0, y: 400.0 }) == frame.low
  expect frame.point_at(Point { x: 300.0, y: 100.0 }, Point { x: 400.0, y: 100.0 }) == frame.high
}
