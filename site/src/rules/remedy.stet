// What the player can do about an overlap.
import ./chart { Chart }
import ./courtship { Courtship }
import ./docking { Docking }
import ./hex { Pose }
import ./survey { can_be_shared, is_sharing }

pub type Remedy =
  | shave        // Shave more of what still overlaps.
  | restore      // Take back a cut that's outside the overlap.
  | pass_along   // Have the other family give up a tile in the overlap.
  | another_fit  // No sharing can dock here.

spec fn has_sharing(home: Chart, visitor: Chart, pose: Pose) -> Bool {
  any docking: Docking { is_sharing(docking, home, visitor, pose) }
}

// A family has shaved a tile that wouldn't overlap if both realms were whole.
spec fn is_shaved_elsewhere(courtship: Courtship) -> Bool {
  Courtship { home, visitor, pose } = courtship
  (any cut in home.cuts {
    every tile in visitor.chart.land { pose.place(tile) != cut }
  }) or any cut in visitor.cuts { not home.chart.land.has(pose.place(cut)) }
}

pub fn Remedy.of(courtship: Courtship) -> Remedy {
  spec green = courtship.home
  spec purple = courtship.visitor
  claim (result == :another_fit) == not has_sharing(green.chart, purple.chart, courtship.pose)

  // Shaving is advised just when the land that's left can be shared out, and then dock.
  claim if result != :another_fit
      and green.remainder() returns ours
      and purple.remainder() returns theirs {
    (result == :shave) == has_sharing(ours, theirs, courtship.pose)
  }

  claim if result is :restore | :pass_along {
    (result == :restore) == is_shaved_elsewhere(courtship)
  }

  // Nobody is told to pass a loss along when there's none.
  claim if result == :pass_along { not green.lost().is_empty() or not purple.lost().is_empty() }

  Courtship { home, visitor, pose } = courtship
  if not can_be_shared(home.chart, visitor.chart, pose) { return :another_fit }

  // The page asks at each step of a drag, so whole realms aren't searched twice.
  (home_left, visitor_left) = (home.remainder(), visitor.remainder())
  is_whole = home_left == home.chart and visitor_left == visitor.chart
  if is_whole or can_be_shared(home_left, visitor_left, pose) { return :shave }

  is_all_in_overlap = home.cuts.all(cut => visitor.chart.land.has(pose.tile_at(cut)))
    and visitor.cuts.all(cut => home.chart.land.has(pose.place(cut)))
  if is_all_in_overlap { :pass_along } else { :restore }
}
