// The puzzles. A wedding's number settles everything about it, so friends can try the same one.
import random
import ./chart { Chart }
import ./courtship { Courtship, Family }
import ./hex { Hex, Pose }
import ./land { middle }
import ./realm { Realm }
import ./wilds { Recipe, grow_realms }

pub const last_number = 1200
pub type Number = Int where 1 <= it <= last_number

// The realms get larger through the first season, and stay at that size afterward.
pub const season_length = 12

pub data Wedding { number: Number, home: Chart, visitor: Chart }

pub fn Wedding.new(number: Number) -> Wedding {
  claim result.number == number

  var rng = random.new(number)
  (home, visitor) = if number == 1 { first_realms() } else { grow_realms(recipe(number), edit rng) }
  Wedding { number, home, visitor }
}

// The first wedding is small enough to learn on. It's drawn as it docks.
fn first_realms() -> (Chart, Chart) {
  home = """
    . o o o . . . .
     o T o . . . .
    o o o o A . . .
     o o o o . . .
    . o o o . . . .
     . o o o . . .
    . o . . . . . .
     A . . . . . .
    """
  visitor = """
    . . . . o o o .
     . . . o o A o
    . . . . o o o o
     . . . . o o o
    . . . T o o o .
     . . . . o o .
    """
  (
    Chart.drawn(home, allowance: 1) else panic("the home realm is drawn wrong"),
    Chart.drawn(visitor, allowance: 1) else panic("the visitor is drawn wrong"),
  )
}

fn recipe(number: Number) -> Recipe {
  stage = min(number, season_length)
  Recipe {
    tiles: 22 + 3 * stage,
    seam: 14 + stage,
    home_allowance: 2 + stage / 5,
    visitor_allowance: 2 + (stage + 1) / 6,
    landmarks: 3 + stage / 4,
  }
}

// How play begins: the visitor has been turned from how it was made, and waits clear of the home
// realm. `heading` is a step in the direction in which it should wait.
pub fn Wedding.opening(self, heading: Hex) -> Courtship {
  claim result.is_between(@home, @visitor)
  claim result.home.land == @home.land and result.visitor.land == @visitor.land

  var courtship = Courtship { home: Realm(@home), visitor: Realm(@visitor), pose: Pose {} }
  courtship.turn_by(2 + (@number - 1) % 3)
  courtship.slide_by(middle(@home.land).minus(courtship.pivot()))
  while courtship.gap() < 3 { courtship.slide_by(heading) }
  courtship
}

// The lists have different lengths, so that the same names seldom come round together.
const home_names: List<Text> = [
  "Applemere", "Fernhollow", "Mossgarth", "Larkmead", "Willowfell", "Cloverlea", "Elderwick",
  "Greenmantle", "Hazelholm", "Bramblecombe", "Sorrelby", "Lindenshaw", "Wrenfield",
]

const visitor_names: List<Text> = [
  "Heatherhigh", "Thistledown", "Duskwold", "Violet Reach", "Plumstead", "Irisgate", "Mallowmoor",
  "Asterholt", "Foxglove", "Lilac Tor", "Damsonry", "Vesperness", "Orchis Rock", "Sloeberry",
  "Lupin Keep", "Amaranth", "Campion",
]

const home_heirs: List<Text> = [
  "Rosalind", "Tobias", "Imogen", "Anselm", "Marisol", "Kwame", "Ottilie", "Hana", "Fergus",
  "Priya", "Leopold",
]

const visitor_heirs: List<Text> = [
  "Casimir", "Noor", "Isolde", "Linnea", "Emeka", "Beatrix", "Jun", "Barnaby", "Teodor", "Saoirse",
  "Ravi", "Odile", "Mateo", "Winifred",
]

pub fn realm_name(number: Number, family: Family) -> Text {
  pick(number, if family == :home { home_names } else { visitor_names })
}

// Who is getting married.
pub fn couple(number: Number) -> Text {
  "{pick(number, home_heirs)} & {pick(number, visitor_heirs)}"
}

fn pick(number: Number, names: [Text]) -> Text { names[(number - 1) % names.size] }
