import json { Sample }
import ./matchmaker { best_docking }
import ./samples { bars, dance }

test "a docking is saved and comes back the same" {
  wedding = Wedding(each(1..=12))
  docking = best_docking(wedding.home, wedding.visitor)
  saved = json.decode<Keepsake>(json.encode(Keepsake.of(docking, 99)))
  expect saved.replayed(wedding) == docking
}

test "moves that don't make the saved dance aren't replayed" {
  wedding = Wedding(1)
  saved = Keepsake.of(best_docking(wedding.home, wedding.visitor), 17)
  expect Keepsake { ..saved, steps: 18 }.replayed(wedding) is none
  expect Keepsake { ..saved, home_cuts: [] }.replayed(wedding) is none
  expect Keepsake { ..saved, pose: Pose { at: Hex { q: Int.max_value() } } }.replayed(wedding)
    is none
}

test "the album keeps each wedding's longest dance, and knows which to play next" {
  var album = Album {}
  expect album.next_to_play() == 1
  for (number, east) in [(1, 2), (3, 3), (1, 1), (1, 3)] {
    album.remember(bars(number), dance(east))
  }

  expect album.dance_at(bars(1)) == dance(1) and album.dance_at(bars(3)) == dance(3)
  expect album.steps_at(bars(1)) == 5 and album.steps_at(bars(3)) == 1
  expect album.dance_at(bars(2)) is none and album.next_to_play() == 2
}

test "a docking of other realms doesn't displace a wedding's dance" {
  var album = Album {}
  album.remember(bars(1), dance(3))
  album.remember(bars(1), best_docking(Wedding(1).home, Wedding(1).visitor))
  expect album.dance_at(bars(1)) == dance(3)
}

test "an album is saved as the page's first version saved it" {
  var album = Album {}
  album.remember(bars(2), dance(1))
  expect json.encode(album)
    == `{"keepsakes":[[2,{"steps":5,"best":23,"pose":{"turn":0,"at":{"q":1,"r":1}},`
      + `"home_cuts":[],"visitor_cuts":[]}]]}`
}

// The page's best at the first three weddings, as it's saved. The second is in pieces, of which
// every other one is a value.
const first_entry = `[1,{"steps":17,"best":17,"pose":{"turn":0,"at":{"q":0,"r":0}},`
  + `"home_cuts":[{"q":1,"r":4}],"visitor_cuts":[{"q":3,"r":2}]}]`

const second_entry: List<Text> = [
  "[",
  "2",
  `,{"steps":`,
  "23",
  `,"best":`,
  "23",
  `,"pose":{"turn":`,
  "5",
  `,"at":`,
  `{"q":0,"r":-1}`,
  `},"home_cuts":`,
  `[{"q":0,"r":-3},{"q":0,"r":-2}]`,
  `,"visitor_cuts":`,
  "[]",
  "}]",
]

const third_entry = `[3,{"steps":27,"best":27,"pose":{"turn":0,"at":{"q":-2,"r":-1}},`
  + `"home_cuts":[{"q":-2,"r":2},{"q":-1,"r":2}],"visitor_cuts":[{"q":-2,"r":4},{"q":2,"r":2}]}]`

// The length of each of the three dances, if this is saved in place of the second.
fn steps_with(entry: Str) -> List<Int> {
  saved = `{"keepsakes":[` + "{first_entry},{entry},{third_entry}]}"
  album = Album.from_saved(saved) else Album {}
  List.filled_by(3, i => album.steps_at(Wedding(Number(i + 1))))
}

expect steps_with(second_entry.join("")) == [17, 23, 27]

test "whatever is written over any part of one dance, the others are read back" (damage: Sample) {
  set_time_limit(120s)
  written = damage.tree().json()
  var entry = copy second_entry
  entry[2 * each(0..second_entry.size / 2) + 1] = written
  expect steps_with(entry.join("")) is [17, _, 27] and steps_with(written) == [17, 0, 27]
}

test "a dance that's given another wedding's number doesn't displace that wedding's" {
  var entry = copy second_entry
  entry[1] = each("1", "3")
  expect steps_with(entry.join("")) == [17, 0, 27]
}
