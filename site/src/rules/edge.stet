// The sides of tiles, and how they join up into lines.
import ./hex { Hex, Side }

// One side of one tile. It runs clockwise round that tile.
pub data Edge { tile: Hex, side: Side }

// A point where three tiles meet. It's the sum of their places, so it's measured in thirds.
pub data Corner { q: Int, r: Int }

fn corner_between(tile: Hex, a: Side, b: Side) -> Corner {
  Corner { q: 3 * tile.q + a.q + b.q, r: 3 * tile.r + a.r + b.r }
}

pub fn Edge.start(self) -> Corner { corner_between(@tile, @side.previous(), @side) }
pub fn Edge.end(self) -> Corner { corner_between(@tile, @side, @side.next()) }

// The tile on the other side.
pub fn Edge.beyond(self) -> Hex { @tile.across(@side) }

// Edge b starts at the corner where edge a ends. Both sums are of the three tiles that meet there.
pub spec fn leads_to(a: Edge, b: Edge) -> Bool {
  3 * a.tile.q + a.side.q + a.side.next().q == 3 * b.tile.q + b.side.previous().q + b.side.q
    and 3 * a.tile.r + a.side.r + a.side.next().r == 3 * b.tile.r + b.side.previous().r + b.side.r
}

// Each edge leads to the next, and none comes twice.
pub spec fn is_line(edges: [Edge]) -> Bool {
  (every i in 1..edges.size { leads_to(edges[i - 1], edges[i]) }) and every i in 0..edges.size {
    every j in 0..i { edges[i] != edges[j] }
  }
}

pub spec fn is_line_along(line: [Edge], edges: [Edge]) -> Bool {
  is_line(line) and every edge in line { edges.has(edge) }
}

// No edge leads to two others.
pub spec fn never_forks(edges: [Edge]) -> Bool {
  every from in edges {
    every a in edges {
      every b in edges {
        if leads_to(from, a) and leads_to(from, b) { a == b }
      }
    }
  }
}

// The line can't go any further without repeating itself.
spec fn is_finished(line: [Edge], edges: [Edge]) -> Bool {
  line.size > 0 and every edge in edges {
    if leads_to(line[line.size - 1], edge) { line.has(edge) }
  }
}

// The line that begins with `first`, and goes on along `edges` for as long as it can.
pub fn line_from(first: Edge, edges: [Edge]) -> List<Edge> {
  proved require edges.has(first)
  claim result.first() == first and is_line_along(result, edges) and is_finished(result, edges)

  var line: List<Edge> = [first]
  loop {
    end = line[line.size - 1].end()
    next = edges.first_where(edge => edge.start() == end and not line.has(edge)) else return line
    line.push(next)
  }
}

// The longest line that can be made from these edges.
pub fn longest_line(edges: [Edge]) -> List<Edge> {
  claim is_line_along(result, edges) and result.is_empty() == edges.is_empty()
  claim if never_forks(edges) {
    every other: List<Edge> {
      if is_line_along(other, edges) { other.size <= result.size }
    }
  }

  var longest = List<Edge>()
  for at, first in edges {
    invariant every start in edges[..at] { is_at_most(longest.size, start, edges) }

    line = line_from(first, edges)
    proof finished_lines_are_longest(line, edges)
    if line.size > longest.size { longest = line }
  }

  longest
}

// Unless the edges fork, no line that begins with `first` has more than `size` of them.
spec fn is_at_most(size: Int, first: Edge, edges: [Edge]) -> Bool {
  every other: List<Edge> {
    if never_forks(edges) and is_line_along(other, edges) and other.first() == first {
      other.size <= size
    }
  }
}

// A line that can go no further is the longest of those that begin as it does.
proof fn finished_lines_are_longest(line: [Edge], edges: [Edge]) {
  require is_line_along(line, edges) and is_finished(line, edges)
  claim is_at_most(line.size, line[0], edges)

  prove every other: List<Edge> {
    if never_forks(edges) and is_line_along(other, edges) and other.first() == line[0] {
      other.size <= line.size
    }
  } by {
    lines_agree(line, other, edges, other.size - 1)
  }
}

// Where there are no forks, two lines that begin together stay together.
proof fn lines_agree(line: [Edge], other: [Edge], edges: [Edge], at: Int) {
  require never_forks(edges) and is_line_along(line, edges) and is_line_along(other, edges)
  require is_finished(line, edges) and 0 <= at < other.size and line[0] == other[0]
  claim at < line.size and every i in 0..=at { line[i] == other[i] }

  if at > 0 { lines_agree(line, other, edges, at - 1) }
}
