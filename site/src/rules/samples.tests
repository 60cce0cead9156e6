// Small realms, and ways of laying realms together, for the tests to share.
import ./chart { Chart }
import ./courtship { Courtship }
import ./docking { Docking }
import ./hex { Hex, Pose, Turn }
import ./land { coastline }
import ./realm { Realm }
import ./wedding { Number, Wedding }

pub fn at(q: Int, r: Int) -> Hex { Hex { q, r } }

pub fn realm_of(drawing: Str, allowance: Size) -> Realm {
  Realm(Chart.drawn(drawing, allowance) else panic("the drawing is wrong"))
}

// Two straight realms of four tiles, each with a landmark at its west end.
pub fn two_bars(place: Hex, turn: Turn = 0, allowance: Size = 2) -> Courtship {
  Courtship {
    home: realm_of("T o o o", allowance),
    visitor: realm_of("A o o o", allowance),
    pose: Pose { turn, at: place },
  }
}

// A wedding of the two bars.
pub fn bars(number: Number) -> Wedding {
  courtship = two_bars(at(0, 0))
  Wedding { number, home: courtship.home.chart, visitor: courtship.visitor.chart }
}

pub type East = Int where -4 <= it <= 3

// The bars side by side. They dock for 1, 3, 5, 7, 7, 5, 3 or 1 steps, from the west to the east.
pub fn dance(east: East) -> Docking { Docking.of(two_bars(at(east, 1))) }

// The poses that have one of these turns, and are within `reach` rows and columns of the origin.
pub fn poses_within(reach: Int, turns: [Turn] = [0, 1, 2, 3, 4, 5]) -> List<Pose> {
  var poses = List<Pose>()
  for r in -reach..=reach {
    for q in -reach..=reach {
      for turn in turns { poses.push(Pose { turn, at: at(q, r) }) }
    }
  }

  poses
}

// The tiles along each of a wedding's coasts, once for each side that faces the sky.
pub data Coasts { wedding: Wedding, green: List<Hex>, purple: List<Hex> }

pub fn Coasts.of(wedding: Wedding) -> Coasts {
  Coasts {
    wedding,
    green: coastline(wedding.home.land).map(edge => edge.tile),
    purple: coastline(wedding.visitor.land).map(edge => edge.tile),
  }
}

// Whole realms, with a tile of the purple coast laid on one of the green. Each pick counts its way
// round a coast, so it may be of any size.
pub fn Coasts.laid_together(self, green_pick: Int, purple_pick: Int, turn: Turn) -> Courtship {
  (place, tile) = (@green[green_pick % @green.size], @purple[purple_pick % @purple.size])
  pose = Pose { turn, at: place.minus(tile.turned(turn)) }
  Courtship { home: Realm(@wedding.home), visitor: Realm(@wedding.visitor), pose }
}
