// An arrangement as it's saved. It goes through the rules again when it's read.
import json { Json }
import ./courtship { Courtship }
import ./hex { Hex, Pose }
import ./land { is_same_land }
import ./realm { Realm }
import ./wedding { Wedding }

pub data Moves { pose: Pose, home_cuts: List<Hex>, visitor_cuts: List<Hex> }
pub Moves is Json { is_saved = true }

pub fn Moves.of(courtship: Courtship) -> Moves {
  claim result.made(courtship)

  Moves {
    pose: courtship.pose,
    home_cuts: courtship.home.cuts,
    visitor_cuts: courtship.visitor.cuts,
  }
}

pub spec fn Moves.made(self, courtship: Courtship) -> Bool {
  courtship.pose == @pose
    and courtship.home.cuts == @home_cuts
    and courtship.visitor.cuts == @visitor_cuts
}

// No realm is flown this far out, and a place that's much further could overflow.
pub fn is_in_reach(pose: Pose) -> Bool { -999 <= pose.at.q <= 999 and -999 <= pose.at.r <= 999 }

pub fn Moves.replayed(self, wedding: Wedding) -> Courtship? {
  claim (result is not none) == is_in_reach(@pose)
  claim if result is some(courtship) {
    courtship.is_between(wedding.home, wedding.visitor) and courtship.pose == @pose
  }

  // Moves that haven't been edited leave each family just the land that it had.
  claim every original: Courtship {
    if result is some(courtship)
        and @made(original)
        and original.is_between(wedding.home, wedding.visitor) {
      is_same_land(courtship.home.land, original.home.land)
        and is_same_land(courtship.visitor.land, original.visitor.land)
    }
  }

  if not is_in_reach(@pose) { return none }
  Courtship {
    home: Realm.with_cuts(wedding.home, @home_cuts),
    visitor: Realm.with_cuts(wedding.visitor, @visitor_cuts),
    pose: @pose,
  }
}
