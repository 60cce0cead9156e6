// The longest dance that the player has had at each wedding.
import json { Json }
import ./courtship { Courtship }
import ./docking { Docking }
import ./hex { Hex, Pose }
import ./realm { Realm }
import ./wedding { Number, Wedding }

// A docking is kept as the moves that made it, so it goes through the rules again when it's read.
pub data Keepsake is Json {
  steps: Size,
  best: Size,  // The page's best, which takes a while to find again.
  pose: Pose,
  home_cuts: List<Hex>,
  visitor_cuts: List<Hex>,
}

pub fn Keepsake.of(docking: Docking, best: Size) -> Keepsake {
  Courtship { home, visitor, pose } = docking.courtship
  Keepsake { steps: docking.steps(), best, pose, home_cuts: home.cuts, visitor_cuts: visitor.cuts }
}

// Returns none if the moves don't lead to the dance that was saved, as when they've been edited.
pub fn Keepsake.replayed(self, wedding: Wedding) -> Docking? {
  if not (-999 <= @pose.at.q <= 999 and -999 <= @pose.at.r <= 999) { return none }
  docking = Docking.of(Courtship {
    home: Realm.with_cuts(wedding.home, @home_cuts),
    visitor: Realm.with_cuts(wedding.visitor, @visitor_cuts),
    pose: @pose,
  }) catch _ {
    return none
  }

  if docking.steps() == @steps { docking } else { none }
}

pub data Album is Json { keepsakes: Map<Number, Keepsake> = Map() }

pub fn Album.steps_at(self, number: Number) -> Size { @keepsakes.get(number)?.steps else 0 }

pub fn Album.remember(edit self, number: Number, keepsake: Keepsake) {
  claim @steps_at(number) == max(old @steps_at(number), keepsake.steps)
  claim every other: Number {
    other == number or @keepsakes.get(other) == (old @keepsakes).get(other)
  }

  if keepsake.steps > @steps_at(number) { @keepsakes[number] = keepsake }
}

// The first wedding that hasn't had a dance.
pub fn Album.next_to_play(self) -> Number {
  var number: Number = 1
  while @keepsakes.has(number) { number = Number.of(number + 1) else break }
  number
}
