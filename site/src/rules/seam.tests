fn tiles(places: [(Int, Int)]) -> List<Hex> { places.map(((q, r)) => Hex { q, r }) }

test "land that doesn't touch has no stretch" {
  expect longest_stretch(tiles([(0, 0)]), tiles([(1, 1)])).is_empty()
}

test "a stretch follows the coast round corners, in order" {
  home = tiles([(0, 1), (0, 0)])
  stretch = longest_stretch(home, tiles([(1, 0), (1, 1)]))
  expect stretch.map(edge => (edge.tile.r, edge.side))
    == [(0, Side.east), (1, Side.north_east), (1, Side.east)]
}

test "stretches with a gap between them aren't added up" {
  home = tiles([(0, 0), (1, 0), (2, 0), (3, 0), (4, 0), (5, 0)])
  visitor = tiles([(0, 1), (3, 1), (4, 1)])
  expect contacts(home, visitor).size == 6
  expect longest_stretch(home, visitor).size == 4
}

test "a stretch that closes into a ring is counted once" {
  expect longest_stretch([Hex {}], Hex {}.neighbors()).size == 6
}

// A slow model. Two contacts meet if only three tiles lie along them, which all touch each other.
fn largest_group(home: [Hex], visitor: [Hex]) -> Int {
  pairs = home.flat_map(a => visitor.filter(b => a.neighbors().has(b)).map(b => (a, b)))
  var largest = 0
  for pair in pairs {
    var group: List<(Hex, Hex)> = [pair]
    for _ in pairs {
      group = pairs.filter(a => group.any(b => a == b or meet(a, b)))
    }

    largest = max(largest, group.size)
  }

  largest
}

fn meet(a: (Hex, Hex), b: (Hex, Hex)) -> Bool {
  (a.0 == b.0 and a.1.neighbors().has(b.1)) or (a.1 == b.1 and a.0.neighbors().has(b.0))
}

type Ground = sky | home | visitor

test "the longest stretch is as long as a slow model says" (grid: [Ground; 20]) {
  var home = List<Hex>(), visitor = List<Hex>()
  for i, ground in grid {
    if ground == :home { home.push(Hex { q: i % 5, r: i / 5 }) }
    if ground == :visitor { visitor.push(Hex { q: i % 5, r: i / 5 }) }
  }

  expect longest_stretch(home, visitor).size == largest_group(home, visitor)
}
