// Each seam has its own tune, which rises where the coast bends right and falls where it bends
// left.
import ./edge { Edge }

// Semitones above the keynote. Any of these sound well after each other.
const scale: List<Int> = [0, 2, 4, 7, 9, 12, 14, 16, 19, 21]

// A note for each edge, in semitones.
pub fn tune_of(seam: [Edge]) -> List<Int> {
  var notes = List<Int>(), degree = 3
  for i, edge in seam {
    if i > 0 {
      degree += if edge.tile == seam[i - 1].tile { 1 } else { -1 }
    }

    notes.push(scale[bounced(degree)])
  }

  notes
}

// A tune that runs off either end of the scale turns back.
fn bounced(degree: Int) -> Int {
  top = scale.size - 1
  top - (degree.floor_mod(2 * top) - top).abs()
}
