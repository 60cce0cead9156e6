// Where two pieces of land meet.
import ./edge { Edge, is_line, leads_to, longest_line, never_forks }
import ./hex { Hex, Side, touch }

pub spec fn are_apart(home: [Hex], visitor: [Hex]) -> Bool {
  every tile in home { not visitor.has(tile) }
}

// The edge has the home realm on its inside, and the visitor on its outside.
pub spec fn is_contact(edge: Edge, home: [Hex], visitor: [Hex]) -> Bool {
  home.has(edge.tile) and any beyond in visitor {
    beyond.q == edge.tile.q + edge.side.q and beyond.r == edge.tile.r + edge.side.r
  }
}

// One continuous stretch of contact.
pub spec fn is_stretch(edges: [Edge], home: [Hex], visitor: [Hex]) -> Bool {
  is_line(edges) and every edge in edges { is_contact(edge, home, visitor) }
}

// What "continuous" means, without the tables of sides that `leads_to` shares with the code. Two
// contacts join just when they lie between three tiles that all touch.
pub proof fn contacts_join_at_corners(a: Edge, b: Edge, home: [Hex], visitor: [Hex]) {
  require are_apart(home, visitor) and is_contact(a, home, visitor) and is_contact(b, home, visitor)
  claim (leads_to(a, b) or leads_to(b, a))
    == ((a.tile == b.tile and touch(a.beyond(), b.beyond()))
      or (a.beyond() == b.beyond() and touch(a.tile, b.tile)))
}

pub spec fn is_longest_stretch(edges: [Edge], home: [Hex], visitor: [Hex]) -> Bool {
  is_stretch(edges, home, visitor) and every other: List<Edge> {
    if is_stretch(other, home, visitor) { other.size <= edges.size }
  }
}

pub spec fn are_touching(home: [Hex], visitor: [Hex]) -> Bool {
  any edge: Edge { is_contact(edge, home, visitor) }
}

pub fn contacts(home: [Hex], visitor: [Hex]) -> List<Edge> {
  claim every edge in result { is_contact(edge, home, visitor) }
  claim every edge: Edge {
    if is_contact(edge, home, visitor) { result.has(edge) }
  }

  var found = List<Edge>()
  for tile in home {
    for turn, side in Side.all {
      invariant every edge: Edge {
        if edge.tile == tile and Int(edge.side) < turn and is_contact(edge, home, visitor) {
          found.has(edge)
        }
      }

      if visitor.has(tile.across(side)) { found.push(Edge { tile, side }) }
    }
  }

  found
}

pub fn longest_stretch(home: [Hex], visitor: [Hex]) -> List<Edge> {
  claim if are_apart(home, visitor) { is_longest_stretch(result, home, visitor) }
  claim result.is_empty() == not are_touching(home, visitor)

  edges = contacts(home, visitor)

  // Only three tiles meet at a corner, so a stretch has at most one way to go on.
  prove if are_apart(home, visitor) { never_forks(edges) }
  longest_line(edges)
}
