// SVG paths for tiles and for lines of edges.
import ../rules/edge { Edge }
import ../rules/hex { Hex }
import ../rules/land { coastline }
import ./plane { Point, center_of, point_of, tile_radius }

// How much of each side is given to rounding a corner. An inner corner is rounded just as an outer
// one is, so two coasts that fit are drawn with no gap between them.
const rounding = 0.36

// The corners that a line passes, from its start to its end.
pub fn corners_along(line: [Edge]) -> List<Point> {
  first = line.first() else return []
  [point_of(first.start())] + line.map(edge => point_of(edge.end()))
}

pub fn line_path(line: [Edge]) -> Text {
  corners = corners_along(line)
  var path = "M{(corners.first() else return "").svg()}"
  for i in 1..corners.size - 1 {
    path.add("L{bend(corners[i - 1], corners[i], corners[i + 1])}")
  }

  "{path}L{corners[corners.size - 1].svg()}"
}

pub fn coast_path(land: [Hex]) -> Text {
  ring_path(coastline(land).map(edge => point_of(edge.start())))
}

// `scale` is 1 for the whole tile.
pub fn tile_path(tile: Hex, scale: F64) -> Text {
  spoke = Point { y: tile_radius * scale }
  ring_path(List.filled_by(6, i => center_of(tile) + spoke.rotated(60.0 * F64(i))))
}

pub fn tiles_path(tiles: [Hex], scale: F64) -> Text {
  tiles.map(tile => tile_path(tile, scale)).join("")
}

fn ring_path(corners: [Point]) -> Text {
  count = corners.size
  bends =
    List.filled_by(count, i => bend(corners[i], corners[(i + 1) % count], corners[(i + 2) % count]))
  "M{bends.join("L")}Z"
}

fn bend(before: Point, corner: Point, after: Point) -> Text {
  "{corner.toward(before, rounding).svg()}Q{corner.svg()} {corner.toward(after, rounding).svg()}"
}

// A number from 0 to 1 that looks random, but is always the same for one tile and one `salt`.
pub fn whim(tile: Hex, salt: Int) -> F64 {
  (F64(tile.q * 127 + tile.r * 311 + salt * 73).sin() * 43758.5453).floor_mod(1.0)
}
