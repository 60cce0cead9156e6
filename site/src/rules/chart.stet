// A whole realm, before anything is shaved from it.
import ./hex { Hex }
import ./land { has_no_repeats, is_one_piece, piece_around }

pub type Kind = tower | orchard
pub data Landmark { key tile: Hex, kind: Kind }

pub type Chart {
  pub readonly land: List<Hex>,
  pub readonly landmarks: List<Landmark>,
  pub readonly allowance: Size,  // How many tiles the family will give up.
}
  claim is_one_piece(@land) and has_no_repeats(@land)
  claim not @landmarks.is_empty()
  claim every landmark in @landmarks { @land.has(landmark.tile) }

// Returns none unless the land is all in one piece, and has at least one landmark standing on it.
pub fn Chart.of(land: [Hex], landmarks: [Landmark], allowance: Size) -> Chart? {
  claim if result is some(chart) {
    chart.landmarks == landmarks
      and chart.allowance == allowance
      and every tile in land { chart.land.has(tile) }
      and every tile in chart.land { land.has(tile) }
  }

  if not landmarks.all(landmark => land.has(landmark.tile)) { return none }
  piece = piece_around((try landmarks.first()).tile, land)
  if not land.all(tile => piece.has(tile)) { return none }
  Chart { land: piece, landmarks, allowance }
}

// Reads a chart from a drawing, in which `o` is plain land, `T` is a tower and `A` is an apple
// orchard. Tiles are two columns apart, and each row is set one column off from the one above it.
// The drawing's first character is at the origin.
pub fn Chart.drawn(drawing: Str, allowance: Size) -> Chart? {
  var land = List<Hex>(), landmarks = List<Landmark>()
  for row, line in drawing.lines() {
    for column, mark in line.bytes {
      if mark is ' ' | '.' { continue }
      if (column - row) % 2 != 0 { return none }
      tile = Hex { q: (column - row) / 2, r: row }
      land.push(tile)
      match mark {
        'T' => landmarks.push(Landmark { tile, kind: :tower })
        'A' => landmarks.push(Landmark { tile, kind: :orchard })
        'o' => {}
        else => return none
      }
    }
  }

  Chart.of(land, landmarks, allowance)
}

// The family's seat is its first landmark. Land that loses its hold on the seat falls away.
pub fn Chart.seat(self) -> Hex { @landmarks[0].tile }

pub fn Chart.landmark_on(self, tile: Hex) -> Landmark? {
  @landmarks.first_where(landmark => landmark.tile == tile)
}
