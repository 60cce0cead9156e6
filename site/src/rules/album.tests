import ./matchmaker { best_docking }
import ./samples { at, two_bars }

// Two bars, which dock for 7, 5, 3 or 1 steps as the visitor lies further to the east.
fn bars(number: Number) -> Wedding {
  courtship = two_bars(at(0, 0))
  Wedding { number, home: courtship.home.chart, visitor: courtship.visitor.chart }
}

fn dance(east: Int) -> Docking { Docking.of(two_bars(at(east, 1))) }

test "a docking is saved and comes back the same" {
  wedding = Wedding(each(1..=12))
  docking = best_docking(wedding.home, wedding.visitor)
  saved = json.decode<Keepsake>(json.encode(Keepsake.of(docking, 99)))
  expect saved.replayed(wedding) == docking
}

test "moves that don't make the saved dance aren't replayed" {
  wedding = Wedding(1)
  saved = Keepsake.of(best_docking(wedding.home, wedding.visitor), 17)
  expect Keepsake { ..saved, steps: 18 }.replayed(wedding) is none
  expect Keepsake { ..saved, home_cuts: [] }.replayed(wedding) is none
  expect Keepsake { ..saved, pose: Pose { at: Hex { q: Int.max_value() } } }.replayed(wedding)
    is none
}

test "the album keeps each wedding's longest dance, and knows which to play next" {
  var album = Album {}
  expect album.next_to_play() == 1
  for (number, east) in [(1, 2), (3, 3), (1, 1), (1, 3)] {
    album.remember(bars(number), dance(east))
  }

  expect album.dance_at(bars(1)) == dance(1) and album.dance_at(bars(3)) == dance(3)
  expect album.steps_at(bars(1)) == 5 and album.steps_at(bars(3)) == 1
  expect album.dance_at(bars(2)) is none and album.next_to_play() == 2
}

test "a docking of other realms doesn't displace a wedding's dance" {
  var album = Album {}
  album.remember(bars(1), dance(3))
  album.remember(bars(1), best_docking(Wedding(1).home, Wedding(1).visitor))
  expect album.dance_at(bars(1)) == dance(3)
}

test "an album is saved as the page's first version saved it" {
  var album = Album {}
  album.remember(bars(2), dance(1))
  expect json.encode(album)
    == `{"keepsakes":[[2,{"steps":5,"best":23,"pose":{"turn":0,"at":{"q":1,"r":1}},`
      + `"home_cuts":[],"visitor_cuts":[]}]]}`
}
