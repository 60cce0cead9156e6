// The grid of six-sided tiles that both realms are made of.
import json { Json }

// A tile's place. q counts to the east, and r to the south-east.
pub data Hex is Json { q: Int = 0, r: Int = 0 }

// The sides go clockwise, and each has the step that crosses it.
pub table Side | q: Int | r: Int {
  east         | 1      | 0
  south_east   | 0      | 1
  south_west   | -1     | 1
  west         | -1     | 0
  north_west   | 0      | -1
  north_east   | 1      | -1
}

pub table Side.next(self) -> Side {
  :east       => :south_east
  :south_east => :south_west
  :south_west => :west
  :west       => :north_west
  :north_west => :north_east
  :north_east => :east
}

pub table Side.previous(self) -> Side {
  :east       => :north_east
  :south_east => :east
  :south_west => :south_east
  :west       => :south_west
  :north_west => :west
  :north_east => :north_west
}

pub fn Hex.plus(self, other: Hex) -> Hex { Hex { q: @q + other.q, r: @r + other.r } }
pub fn Hex.minus(self, other: Hex) -> Hex { Hex { q: @q - other.q, r: @r - other.r } }

pub fn Hex.across(self, side: Side) -> Hex { Hex { q: @q + side.q, r: @r + side.r } }

pub fn Hex.neighbors(self) -> List<Hex> { Side.all.map(side => @across(side)) }

// Whether two tiles share a side.
pub fn touch(a: Hex, b: Hex) -> Bool {
  claim result == any side: Side { b.q == a.q + side.q and b.r == a.r + side.r }

  (dq, dr) = (b.q - a.q, b.r - a.r)
  a != b and -1 <= dq <= 1 and -1 <= dr <= 1 and -1 <= dq + dr <= 1
}

// A number of sixths of a full turn, clockwise.
pub type Turn = Int where 0 <= it < 6

// Turns the tile about the origin.
pub fn Hex.turned(self, turn: Turn) -> Hex {
  match turn {
    0 => self
    1 => Hex { q: -@r, r: @q + @r }
    2 => Hex { q: -@q - @r, r: @q }
    3 => Hex { q: -@q, r: -@r }
    4 => Hex { q: @r, r: -@q - @r }
    else => Hex { q: @q + @r, r: -@q }
  }
}

// Where a realm is: it's turned about its own origin, which is then moved to `at`.
pub data Pose is Json { turn: Turn = 0, at: Hex = Hex {} }

// Where one of the realm's own tiles lies in the sky.
pub fn Pose.place(self, tile: Hex) -> Hex { tile.turned(@turn).plus(@at) }

// Which of the realm's own tiles would lie at this place in the sky.
pub fn Pose.tile_at(self, place: Hex) -> Hex { place.minus(@at).turned((6 - @turn) % 6) }

// Turning and sliding never stretch, tear or fold a realm.
pub proof fn poses_keep_shapes(pose: Pose, a: Hex, b: Hex) {
  claim pose.tile_at(pose.place(a)) == a
  claim touch(pose.place(a), pose.place(b)) == touch(a, b)
}

// A realm is never mirrored: each sixth of a turn takes every side to the next one clockwise.
pub proof fn poses_turn_clockwise(pose: Pose, tile: Hex, side: Side) {
  spec turned = Side.all[(Int(side) + pose.turn) % 6]
  claim pose.place(tile.across(side)) == pose.place(tile).across(turned)
}

// How many sides one has to cross to get from this tile to the other.
pub fn Hex.distance_to(self, other: Hex) -> Int {
  step = other.minus(self)
  (step.q.abs() + step.r.abs() + (step.q + step.r).abs()) / 2
}
