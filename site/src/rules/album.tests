import ./matchmaker { best_docking }

fn keepsake(steps: Size) -> Keepsake {
  Keepsake { steps, best: 20, pose: Pose {}, home_cuts: [], visitor_cuts: [] }
}

test "a docking is saved and comes back the same" {
  wedding = Wedding(each(1..=12))
  docking = best_docking(wedding.home, wedding.visitor)
  saved = json.decode<Keepsake>(json.encode(Keepsake.of(docking, 99)))
  expect saved.replayed(wedding) == docking
}

test "moves that don't make the saved dance aren't replayed" {
  wedding = Wedding(1)
  saved = Keepsake.of(best_docking(wedding.home, wedding.visitor), 17)
  expect Keepsake { ..saved, steps: 18 }.replayed(wedding) is none
  expect Keepsake { ..saved, home_cuts: [] }.replayed(wedding) is none
  expect Keepsake { ..saved, pose: Pose { at: Hex { q: Int.max_value() } } }.replayed(wedding)
    is none
}

test "the album keeps each wedding's longest dance, and knows which to play next" {
  var album = Album {}
  expect album.next_to_play() == 1
  for (number, steps) in [(1, 9), (3, 4), (1, 12), (1, 5)] {
    album.remember(number, keepsake(steps))
  }

  expect album.steps_at(1) == 12 and album.steps_at(3) == 4 and album.next_to_play() == 2
}
