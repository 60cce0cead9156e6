// Small realms for the tests to share.
import ./chart { Chart }
import ./courtship { Courtship }
import ./hex { Hex, Pose, Turn }
import ./realm { Realm }

pub fn at(q: Int, r: Int) -> Hex { Hex { q, r } }

pub fn realm_of(drawing: Str, allowance: Size) -> Realm {
  Realm(Chart.drawn(drawing, allowance) else panic("the drawing is wrong"))
}

// Two straight realms of four tiles, each with a landmark at its west end.
pub fn two_bars(place: Hex, turn: Turn = 0, allowance: Size = 2) -> Courtship {
  Courtship {
    home: realm_of("T o o o", allowance),
    visitor: realm_of("A o o o", allowance),
    pose: Pose { turn, at: place },
  }
}
