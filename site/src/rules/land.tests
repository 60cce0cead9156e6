import ./samples { at }

test "a piece stops at a gap" {
  expect piece_around(at(0, 0), [at(3, 0), at(1, 0), at(0, 0)]) == [at(0, 0), at(1, 0)]
}

test "the coastline goes all the way round, and nowhere else" {
  flower = [at(0, 0)] + at(0, 0).neighbors()
  coast = coastline(flower)
  expect coast.size == 18 and coast[17].end() == coast[0].start()
  expect not is_coast(at(0, 0), flower) and is_coast(at(1, 0), flower)
}

test "the middle is rounded to the nearest place" {
  expect middle([at(-5, 2), at(-4, 2), at(-4, 3)]) == at(-4, 2)
}
