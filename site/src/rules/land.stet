// Pieces of land, and what holds them together.
import ./edge { Edge, line_from }
import ./hex { Hex, Side, touch }

// Every tile after the first touches an earlier one, so one can walk from the first to any other.
pub spec fn is_one_piece(tiles: [Hex]) -> Bool {
  every later in 1..tiles.size {
    any earlier in 0..later { touch(tiles[earlier], tiles[later]) }
  }
}

// The piece has all of the land that lies beside this tile.
pub spec fn has_all_beside(piece: [Hex], tile: Hex, land: [Hex]) -> Bool {
  every other in land {
    if touch(tile, other) { piece.has(other) }
  }
}

pub spec fn has_no_repeats(tiles: [Hex]) -> Bool { tiles.all_distinct(tile => tile) }

pub spec fn is_within(part: [Hex], land: [Hex]) -> Bool {
  every tile in part { land.has(tile) }
}

pub spec fn is_same_land(a: [Hex], b: [Hex]) -> Bool { is_within(a, b) and is_within(b, a) }

// The tiles that a part lacks are as many as the difference in size.
pub proof fn missing_tiles_add_up(part: [Hex], land: [Hex]) {
  require has_no_repeats(part) and has_no_repeats(land) and is_within(part, land)
  claim land.count(tile => not part.has(tile)) == land.size - part.size

  spec shared = land.filter(tile => part.has(tile))
  pigeonhole(part, tile => tile, shared)
  pigeonhole(shared, tile => tile, part)
}

// Nothing else of the land touches the piece.
pub spec fn is_whole_piece(piece: [Hex], land: [Hex]) -> Bool {
  every tile in piece { has_all_beside(piece, tile, land) }
}

// Land that's in one piece lies either all inside a whole piece or all outside it.
pub proof fn joined_land_stays_together(joined: [Hex], piece: [Hex], land: [Hex], shared: Hex) {
  require is_one_piece(joined) and is_within(joined, land) and is_whole_piece(piece, land)
  require joined.has(shared) and piece.has(shared)
  claim is_within(joined, piece)

  tiles_follow_the_first(joined, piece, land, joined.size - 1)
}

proof fn tiles_follow_the_first(joined: [Hex], piece: [Hex], land: [Hex], last: Int) {
  require is_one_piece(joined) and is_within(joined, land) and is_whole_piece(piece, land)
  require 0 <= last < joined.size
  claim every i in 0..=last { piece.has(joined[i]) == piece.has(joined[0]) }

  if last > 0 { tiles_follow_the_first(joined, piece, land, last - 1) }
}

// All the land that one can walk to from `start`, nearest first.
pub fn piece_around(start: Hex, land: [Hex]) -> List<Hex> {
  claim result.first() == start
  claim every tile in result { tile == start or land.has(tile) }
  claim is_one_piece(result) and has_no_repeats(result)
  claim every tile in result { has_all_beside(result, tile, land) }

  var piece: List<Hex> = [start], visited = 0
  while visited < piece.size {
    invariant is_one_piece(piece)
    invariant every i in 0..visited { has_all_beside(piece, piece[i], land) }

    tile = piece[visited]
    for at, other in land {
      invariant is_one_piece(piece)
      invariant visited < piece.size and piece[visited] == tile
      invariant every i in 0..visited { has_all_beside(piece, piece[i], land) }
      invariant has_all_beside(piece, tile, land[..at])

      if touch(tile, other) and not piece.has(other) { piece.push(other) }
    }

    visited += 1
  }

  piece
}

// There's no land across this side of the tile.
pub spec fn is_open(tile: Hex, side: Side, land: [Hex]) -> Bool {
  every other in land { other.q != tile.q + side.q or other.r != tile.r + side.r }
}

pub spec fn faces_the_sky(tile: Hex, land: [Hex]) -> Bool {
  any side: Side { is_open(tile, side, land) }
}

pub fn is_coast(tile: Hex, land: [Hex]) -> Bool {
  claim result == faces_the_sky(tile, land)

  Side.all.any(side => not land.has(tile.across(side)))
}

// The edges where the land meets the sky, in order, going clockwise from its northern tip.
pub fn coastline(land: [Hex]) -> List<Edge> {
  sides = land.flat_map(tile => Side.all.map(side => Edge { tile, side }))
  coast = sides.filter(edge => not land.has(edge.beyond()))
  line_from(coast.min_by(edge => edge.start().r) else return [], coast)
}

// The place that's nearest to the land's center of mass.
pub fn middle(land: [Hex]) -> Hex {
  require not land.is_empty()

  total = Hex { q: land.sum(tile => tile.q), r: land.sum(tile => tile.r) }
  Hex { q: rounded(total.q, land.size), r: rounded(total.r, land.size) }
}

fn rounded(total: Int, count: Int) -> Int { (2 * total + count).floor_div(2 * count) }
