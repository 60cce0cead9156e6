test "a drawing gives the land and the landmarks" {
  chart = Chart.drawn("T o\n . A", 2) else panic("it's a good drawing")
  expect chart.land == [Hex {}, Hex { q: 1 }, Hex { q: 1, r: 1 }]
  expect chart.seat() == Hex {}
  expect chart.landmark_on(Hex { q: 1, r: 1 })?.kind == :orchard
  expect chart.landmark_on(Hex { q: 1 }) is none
}

test "a chart needs land in one piece, a landmark and a tidy drawing" {
  expect Chart.drawn(each("", "o o", "T . o", "To", "T x"), 2) is none
}
