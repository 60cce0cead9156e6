// The longest dance that the player has had at each wedding.
import json { Json }
import ./docking { Docking, the_same_land_docks_alike }
import ./hex { Hex, Pose }
import ./moves { Moves, is_in_reach }
import ./published { best_steps }
import ./wedding { Number, Wedding }

// A docking is kept as the moves that made it, so it goes through the rules again when it's read.
// Their fields are spelled out here only for the saved text's sake, since a `format.Flat<Moves>`
// gives the same text but slows the page. Nothing but `of` and `moves` should touch them.
pub data Keepsake is Json {
  steps: Size,
  best: Size,  // Never read, but the page's first version can't open an album without it.
  pose: Pose,
  home_cuts: List<Hex>,
  visitor_cuts: List<Hex>,
}

fn Keepsake.of(docking: Docking, best: Size) -> Keepsake {
  claim result.moves() == Moves.of(docking.courtship)

  Moves { pose, home_cuts, visitor_cuts } = Moves.of(docking.courtship)
  Keepsake { steps: docking.steps(), best, pose, home_cuts, visitor_cuts }
}

fn Keepsake.moves(self) -> Moves {
  Moves { pose: @pose, home_cuts: @home_cuts, visitor_cuts: @visitor_cuts }
}

// The keepsake was made from this docking of the wedding's realms.
spec fn Keepsake.is_of(self, docking: Docking, wedding: Wedding) -> Bool {
  docking.courtship.is_between(wedding.home, wedding.visitor)
    and @moves().made(docking.courtship)
    and docking.steps() == @steps
}

// Returns none if the moves don't lead to the dance that was saved, as when they've been edited.
fn Keepsake.replayed(self, wedding: Wedding) -> Docking? {
  claim if result is some(docking) {
    docking.courtship.is_between(wedding.home, wedding.visitor)
      and docking.courtship.pose == @moves().pose
      and docking.steps() == @steps
  }

  // A keepsake that hasn't been edited always comes back.
  claim every original: Docking {
    if @is_of(original, wedding) and is_in_reach(@moves().pose) { result is not none }
  }

  courtship = try @moves().replayed(wedding)
  prove every original: Docking {
    if @is_of(original, wedding) and courtship.visiting_land() returns _ {
      original.is_a_best_seam_for(courtship)
    }
  } by {
    the_same_land_docks_alike(original, courtship)
  }

  docking = Docking.of(courtship) catch _ { return none }
  if docking.steps() == @steps { docking } else { none }
}

// What's saved may have been edited, so it's private, and a dance only comes out by being replayed.
pub type Album { keepsakes: Map<Number, Keepsake> = Map() }
pub Album is Json { is_saved = true }

pub fn Album.new() -> Album { Album {} }

// A dance that can't be read is left out, so that it doesn't take the others with it.
pub fn Album.from_saved(text: Str) -> Album? {
  if json.try_decode<Album>(text) is some(album) { return album }

  saved = json.parse(text) catch _ { return none }
  var rescued = Album {}
  for entry in try saved.at("keepsakes").as_list() {
    (number, keepsake) = json.try_decode<(Number, Keepsake)>(entry.json()) else continue

    // If a number comes twice, one of the two is likely to be another wedding's.
    if rescued.keepsakes.has(number) and rescued.dance_at(Wedding(number)) is not none { continue }
    rescued.keepsakes[number] = keepsake
  }

  rescued
}

pub fn Album.dance_at(self, wedding: Wedding) -> Docking? {
  claim if result is some(docking) { docking.courtship.is_between(wedding.home, wedding.visitor) }

  @keepsakes.get(wedding.number)?.replayed(wedding)
}

fn Album.steps_at(self, wedding: Wedding) -> Size { @dance_at(wedding)?.steps() else 0 }

pub fn Album.remember(edit self, wedding: Wedding, docking: Docking) {
  claim @steps_at(wedding) >= old @steps_at(wedding)
  claim if docking.courtship.is_between(wedding.home, wedding.visitor)
      and is_in_reach(docking.courtship.pose) {
    @steps_at(wedding) == max(old @steps_at(wedding), docking.steps())
  }

  claim every other: Number {
    other == wedding.number or @keepsakes.get(other) == (old @keepsakes).get(other)
  }

  keepsake = Keepsake.of(docking, best_steps(wedding.number))
  if docking.steps() > @steps_at(wedding) and keepsake.replayed(wedding) is not none {
    @keepsakes[wedding.number] = keepsake
  }
}

// The first wedding that has nothing saved. Replaying them all would hold up the page's opening.
pub fn Album.next_to_play(self) -> Number {
  var number: Number = 1
  while @keepsakes.has(number) { number = Number.of(number + 1) else break }
  number
}
