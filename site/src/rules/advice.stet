// What the player should do next. words.stet has a sentence for each answer.
import ./chart { Chart }
import ./courtship { Courtship }
import ./docking { Docking }
import ./hex { Hex, Pose }
import ./land { has_no_repeats, is_within }
import ./realm { Realm }
import ./survey { can_be_shared, is_sharing }

pub type Advice =
  | bring_together
  | dock_or_look_on(steps: Int)
  | dock(steps: Int)  // The page found nothing longer.
  | overlap(tiles: Int, remedy: Remedy)

// What can be done about an overlap.
pub type Remedy =
  | shave        // Shave more of what still overlaps.
  | restore      // Take back a cut that's outside the overlap.
  | pass_along   // Have the other family give up a tile in the overlap.
  | hopeless     // More tiles overlap than the families could spare.
  | no_sharing   // They could spare that many, but no sharing can dock.
  | another_fit  // The same, when a survey's finding has already said so.

// `stretch` is the length of the longest stretch of contact, and `best` is the page's.
// `is_surveyed` is whether a survey's finding is shown beside the advice.
pub fn Advice.of(
  courtship: Courtship,
  stretch: Int,
  best: Int,
  is_surveyed: Bool = false,
) -> Advice {
  tiles = courtship.overlaps().size
  if tiles > 0 { return :overlap(tiles, Remedy.of(courtship, is_surveyed)) }
  if stretch >= best { return :dock(stretch) }
  if stretch > 0 { :dock_or_look_on(stretch) } else { :bring_together }
}

spec fn has_sharing(home: Chart, visitor: Chart, pose: Pose) -> Bool {
  any docking: Docking { is_sharing(docking, home, visitor, pose) }
}

// A family has shaved a tile that wouldn't overlap if both realms were whole.
spec fn is_shaved_elsewhere(courtship: Courtship) -> Bool {
  Courtship { home, visitor, pose } = courtship
  (any cut in home.cuts {
    every tile in visitor.chart.land { pose.place(tile) != cut }
  }) or any cut in visitor.cuts { not home.chart.land.has(pose.place(cut)) }
}

fn Remedy.of(courtship: Courtship, is_surveyed: Bool) -> Remedy {
  spec green = courtship.home
  spec purple = courtship.visitor
  claim (result is :shave | :restore | :pass_along)
    == has_sharing(green.chart, purple.chart, courtship.pose)

  // Shaving is advised just when the land that's left can be shared out, and then dock.
  claim if result is :shave | :restore | :pass_along
      and green.remainder() returns ours
      and purple.remainder() returns theirs {
    (result == :shave) == has_sharing(ours, theirs, courtship.pose)
  }

  claim if result is :restore | :pass_along {
    (result == :restore) == is_shaved_elsewhere(courtship)
  }

  // Nobody is told to pass a loss along when there's none.
  claim if result == :pass_along { not green.lost().is_empty() or not purple.lost().is_empty() }

  Courtship { home, visitor, pose } = courtship
  if is_hopeless(home.chart, visitor.chart, pose) { return :hopeless }
  if not can_be_shared(home.chart, visitor.chart, pose) {
    return if is_surveyed { :another_fit } else { :no_sharing }
  }

  // The page asks at each step of a drag, so whole realms aren't searched twice.
  if courtship.is_whole() or can_be_shared(home.remainder(), visitor.remainder(), pose) {
    return :shave
  }

  is_all_in_overlap = home.cuts.all(cut => visitor.chart.land.has(pose.tile_at(cut)))
    and visitor.cuts.all(cut => home.chart.land.has(pose.place(cut)))
  if is_all_in_overlap { :pass_along } else { :restore }
}

// With nothing shaved, more tiles would overlap than the two allowances come to.
fn is_hopeless(home: Chart, visitor: Chart, pose: Pose) -> Bool {
  claim if result { not has_sharing(home, visitor, pose) }

  overlap = visitor.land.filter(tile => home.land.has(pose.place(tile)))
  prove every docking: Docking {
    if is_sharing(docking, home, visitor, pose) {
      overlap.size <= home.allowance + visitor.allowance
    }
  } by {
    each_overlap_costs_a_tile(docking.courtship.home, docking.courtship.visitor, pose, overlap)
  }

  overlap.size > home.allowance + visitor.allowance
}

// `overlap` is the visitor's own tiles that would lie on the home realm if both were whole.
proof fn each_overlap_costs_a_tile(home: Realm, visitor: Realm, pose: Pose, overlap: [Hex]) {
  require has_no_repeats(overlap) and is_within(overlap, visitor.chart.land)
  require every tile in overlap {
    pose.place(tile) returns _ and home.chart.land.has(pose.place(tile))
  }

  require every tile in visitor.land { not home.land.has(pose.place(tile)) }
  claim overlap.size <= home.chart.allowance + visitor.chart.allowance

  spec kept = overlap.filter(tile => visitor.land.has(tile))
  spec given = overlap.filter(tile => not visitor.land.has(tile))
  spec green_lost = home.chart.land.filter(tile => not home.land.has(tile))
  spec purple_lost = visitor.chart.land.filter(tile => not visitor.land.has(tile))
  prove kept.all_distinct(tile => tile)
  prove every tile in kept { pose.place(tile) returns _ }
  spec places = kept.map(tile => pose.place(tile))
  prove has_no_repeats(places)

  // Wherever purple keeps its tile, green has lost one.
  prove is_within(places, green_lost)
  pigeonhole(places, place => place, green_lost)
  pigeonhole(given, tile => tile, purple_lost)
}
