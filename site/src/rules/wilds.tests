import random
import ./courtship { Courtship }
import ./docking { Docking }
import ./hex { Pose }
import ./matchmaker { best_docking }
import ./realm { Realm }

const recipe = Recipe { tiles: 30, seam: 16, home_allowance: 3, visitor_allowance: 2, landmarks: 4 }

test "grown realms follow their recipe, and have no lakes" (seed: u32) {
  var rng = random.new(seed)
  (home, visitor) = grow_realms(recipe, edit rng)
  expect (home.allowance, visitor.allowance) == (3, 2)
  for chart in [home, visitor] {
    expect chart.land.size >= 30 and chart.landmarks.size == 4
    expect lakes(chart.land).is_empty()
  }
}

test "the fit has to be won by shaving, and the search wins it" {
  var rng = random.new(each(0..20))
  (home, visitor) = grow_realms(recipe, edit rng)
  as_grown = Courtship { home: Realm(home), visitor: Realm(visitor), pose: Pose {} }
  expect Docking.of(as_grown) fails :overlapping(_)
  expect best_docking(home, visitor).steps() >= recipe.seam
}
