import ./samples { poses_within, realm_of }

fn best_steps(home: Realm, visitor: Realm) -> Int {
  best_docking(home.chart, visitor.chart).steps()
}

test "two lone towers share one side" { expect best_steps(realm_of("T", 0), realm_of("T", 0)) == 1 }

test "the search turns the visitor to find a fit" {
  expect best_steps(realm_of("T o o", 0), realm_of("T\n o\n  o", 0)) == 5
}

test "the search shaves land when the allowance lets it" {
  flower = ". o o\n o T o\n. o o"
  expect best_steps(realm_of(flower, 0), realm_of("T", 5)) == 2
  expect best_steps(realm_of(flower, 1), realm_of("T", 0)) == 3
}

// Every realm that can be reached by shaving one tile after another.
fn every_trimming(realm: Realm) -> List<Realm> {
  var all: List<Realm> = [realm]
  for tile in realm.land {
    var shaved = copy realm
    shaved.shave(tile) catch _ { continue }
    all.append(every_trimming(shaved))
  }

  all
}

fn slow_best_steps(home: Realm, visitor: Realm) -> Int {
  var best = 0
  for shaved_home in every_trimming(home) {
    for shaved_visitor in every_trimming(visitor) {
      for pose in poses_within(6) {
        courtship = Courtship { home: shaved_home, visitor: shaved_visitor, pose }
        docking = Docking.of(courtship) catch _ { continue }
        best = max(best, docking.steps())
      }
    }
  }

  best
}

test "on small realms, the search does as well as trying every cut in every pose" {
  home = realm_of(each("o A o\n o T o", "o . T\n o o o\n. . o"), each(0, 1))
  visitor = realm_of(each("T o o\n . o A", ". o o\n o T o"), 1)
  expect best_steps(home, visitor) == slow_best_steps(home, visitor)
}
