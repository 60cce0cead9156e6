// A realm in the sky. It's drawn in layers, so that one realm's rock never hides the other's
// grass, and no grass hides a landmark.
import ../rules/courtship { Family }
import ../rules/hex { Hex }
import ../rules/land { is_coast, middle }
import ../rules/realm { Realm }
import ./landmarks { Orchard, Roof, Tower }
import ./paths { coast_path, tiles_path, whim }
import ./plane { Point, center_of }

// Where a realm's middle is drawn, and how far it's turned. In flight, it's between poses.
pub data Stance { at: Point, degrees: F64 = 0.0 }

pub fn pivot_of(realm: Realm) -> Point { center_of(middle(realm.chart.land)) }

// The transform that takes a realm's own points into the sky.
pub fn Stance.transform(self, pivot: Point) -> Text {
  "translate({@at.svg()}) rotate({@degrees.to_fixed(1)}) translate({(Point {} - pivot).svg()})"
}

// Goes part of the way to another stance, turning the shorter way round.
pub fn Stance.toward(self, goal: Stance, share: F64) -> Stance {
  swing = (goal.degrees - @degrees + 180.0).floor_mod(360.0) - 180.0
  if (goal.at - @at).length() + swing.abs() < 0.2 { return goal }
  Stance { at: @at.toward(goal.at, share), degrees: @degrees + swing * share }
}

// A spike of rock that hangs under a tile. Those further inland are longer.
data Crag { top: Point, depth: Int, length: F64, lean: F64 }

fn crags_of(realm: Realm) -> List<Crag> {
  pivot = pivot_of(realm)
  coast = realm.land.filter(tile => is_coast(tile, realm.land))
  realm.land.map(tile => {
    depth = min(coast.map(shore => shore.distance_to(tile)).min() else 0, 2)
    length = 36.0 + 56.0 * F64(depth) + 26.0 * whim(tile, 1)
    Crag { top: center_of(tile) - pivot, depth, length, lean: 10.0 * whim(tile, 2) - 5.0 }
  })
}

// One face of each crag at a depth. `side` is -1 for the left faces, and 1 for the right.
fn faces_path(crags: [Crag], depth: Int, degrees: F64, side: F64) -> Text {
  width = side * (16.0 + 17.0 * F64(depth))
  var path = ""
  for crag in crags {
    if crag.depth != depth { continue }
    top = crag.top.rotated(degrees)
    shoulder = top + Point { x: width * 0.72, y: crag.length * 0.56 }
    tip = top + Point { x: crag.lean, y: crag.length }
    path.add("M{top.svg()}h{width}L{shoulder.svg()}L{tip.svg()}Z")
  }

  path
}

pub view Rock(realm: Realm, stance: Stance) {
  live crags = crags_of(realm)
  live degrees = stance.degrees
  live coast = coast_path(realm.land)
  live pivot = pivot_of(realm)

  <g transform="translate({stance.at.svg()})">
    for depth in reverse 0..3 {
      <path class="crag lit depth-{depth}" d={faces_path(@crags, depth, @degrees, -1.0)}/>
      <path class="crag shaded depth-{depth}" d={faces_path(@crags, depth, @degrees, 1.0)}/>
    }
  </g>
  <path class="soil" d={@coast} transform="translate(0 10) {stance.transform(@pivot)}"/>
  <path class="turf" d={@coast} transform="translate(0 5) {stance.transform(@pivot)}"/>
}

fn flowers_path(land: [Hex]) -> Text {
  var path = ""
  for tile in land {
    if whim(tile, 4) < 0.55 { continue }
    for petal in 0..3 {
      spot = Point { x: 3.0 + 8.0 * whim(tile, 5 + petal) }.rotated(360.0 * whim(tile, 9 + petal))
      path.add("M{(center_of(tile) + spot).svg()}h0")
    }
  }

  path
}

pub view Ground(realm: Realm, family: Family, stance: Stance) {
  live land = realm.land

  <g class="ground {family.name}" transform={stance.transform(pivot_of(realm))}>
    <Fields land={@land}/>
  </g>
}

// This is a view of its own so that it isn't worked out again in each frame of a flight.
view Fields(land: [Hex]) {
  <path class="grass" d={coast_path(land)}/>
  for shade in 0..3 {
    tiles = land.filter(tile => (whim(tile, 3) * 3.0).floor() == F64(shade))
    <path class="field shade-{shade}" d={tiles_path(tiles, 0.9)}/>
  }
  <path class="flowers" d={flowers_path(land)}/>
}

// Landmarks stay upright as their realm turns.
fn upright_at(tile: Hex, realm: Realm, stance: Stance) -> Text {
  at = stance.at + (center_of(tile) - pivot_of(realm)).rotated(stance.degrees)
  "translate({at.svg()})"
}

pub view Landmarks(realm: Realm, family: Family, stance: Stance) {
  for landmark in realm.chart.landmarks {
    <g class="landmark {family.name}" transform={upright_at(landmark.tile, realm, stance)}>
      match landmark.kind {
        :tower => <Tower/>
        :orchard => <Orchard/>
      }
    </g>
  }
}

pub view Roofs(realm: Realm, family: Family, stance: Stance) {
  for landmark in realm.chart.landmarks if landmark.kind == :tower {
    <g class="roofs {family.name}" transform={upright_at(landmark.tile, realm, stance)}><Roof/></g>
  }
}
