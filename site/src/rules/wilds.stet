// Grows a pair of ragged realms that nearly interlock. They're grown to fit along one stretch of
// coast, and then roughened, so that the fit is hidden and has to be won back by shaving.
import random { Rng }
import ./chart { Chart, Landmark }
import ./hex { Hex, Side }
import ./land { coastline, is_coast, middle, piece_around }

pub data Recipe {
  tiles: Int,  // Roughly how large each realm is.
  seam: Int,   // How many sides they're grown to share.
  home_allowance: Size,
  visitor_allowance: Size,
  landmarks: Int,  // For each realm.
}

// The home realm's chart, and then the visitor's. They lie as they were grown, with their spurs
// overlapping.
pub fn grow_realms(recipe: Recipe, edit rng: Rng) -> (Chart, Chart) {
  home = grown([Hex {}], Hex {}, recipe.tiles, [], edit rng)
  border = sky_along(home, recipe.seam, edit rng)
  outward = middle(border).minus(middle(home))
  visitor = grown(border, middle(border).plus(outward), recipe.tiles, home, edit rng)

  home_spurs = spurs(home, visitor, recipe.home_allowance, edit rng)
  visitor_spurs = spurs(visitor, home, recipe.visitor_allowance, edit rng)
  home_marks = landmarks(home, visitor_spurs, recipe.landmarks, edit rng)
  visitor_marks = landmarks(visitor, home_spurs, recipe.landmarks, edit rng)
  (
    charted(home + home_spurs, home_marks, recipe.home_allowance),
    charted(visitor + visitor_spurs, visitor_marks, recipe.visitor_allowance),
  )
}

// Adds capes that point away from the center, and leave bays between them.
fn grown(start: [Hex], center: Hex, size: Int, avoiding: [Hex], edit rng: Rng) -> List<Hex> {
  var land = start.list()
  while land.size < size {
    shore = sky_beside(land).filter(place => not avoiding.has(place))
    root = rng.sample(shore, 6).min_by(place => place.distance_to(center)) else break
    headings = rng.sample(Side.all, 3)
    heading = headings.max_by(side => root.across(side).distance_to(center)) else break
    for place in cape(root, heading, 1 + rng.below(2)) {
      if avoiding.has(place) { break }
      land.push_unique(place)
    }

    land.append(lakes(land).filter(place => not avoiding.has(place)))
  }

  land
}

// A strip that's two tiles wide, in which each tile touches the one before.
fn cape(root: Hex, heading: Side, length: Int) -> List<Hex> {
  var tiles: List<Hex> = [root], tip = root
  for _ in 0..length {
    tiles.extend([tip.across(heading.next()), tip.across(heading)])
    tip = tip.across(heading)
  }

  tiles
}

fn sky_beside(land: [Hex]) -> List<Hex> {
  Set.of(land.flat_map(tile => tile.neighbors())).difference(Set.of(land)).keys()
}

// The places that the land shuts off from the open sky.
fn lakes(land: [Hex]) -> List<Hex> {
  shore = sky_beside(land)
  open = piece_around(shore.min_by(place => place.r) else return [], shore)
  banks = shore.filter(place => not open.has(place))
  if banks.is_empty() { [] } else { banks + lakes(land + banks) }
}

// The sky along one stretch of the coast.
fn sky_along(land: [Hex], sides: Int, edit rng: Rng) -> List<Hex> {
  var coast = coastline(land)
  coast.rotate_left(rng.below(coast.size))
  Set.of(coast.first_items(sides).map(edge => edge.beyond())).keys()
}

// Tiles to add to the land, which poke into the other realm.
fn spurs(land: [Hex], other: [Hex], count: Int, edit rng: Rng) -> List<Hex> {
  var places = sky_beside(land).filter(place => other.has(place)), rough = land.list()
  rng.shuffle(edit places)
  for place in places {
    if rough.size == land.size + count { break }
    rough.push(place)
    if not lakes(rough).is_empty() { rough.pop() }
  }

  rough.split_off(land.size)
}

// The seat is in the middle. One landmark stands under a spur of the other realm, so that only one
// family can give way there, and the rest are spread along the coast.
fn landmarks(land: [Hex], under_spurs: [Hex], count: Int, edit rng: Rng) -> List<Landmark> {
  center = middle(land)
  seat = land.min_by(tile => tile.distance_to(center)) else return []
  var sites: List<Hex> = [seat]
  if under_spurs.first() is some(site) { sites.push_unique(site) }
  while sites.size < count {
    free = land.filter(tile => is_coast(tile, land) and not sites.has(tile))
    sites.push(rng.sample(free, 8).max_by(tile => room_at(tile, sites)) else break)
  }

  List.filled_by(sites.size, i => Landmark {
    tile: sites[i],
    kind: if i % 3 == 0 { :tower } else { :orchard },
  })
}

fn room_at(tile: Hex, sites: [Hex]) -> Int {
  sites.map(site => site.distance_to(tile)).min() else 0
}

fn charted(land: [Hex], marks: [Landmark], allowance: Size) -> Chart {
  Chart.of(land, marks, allowance) else panic("a realm is grown in one piece")
}
