// The dance along the seam. There's room for one guest on each step, so they come on in a line
// behind the couple until they fill it.
import ../rules/docking { Docking }
import ./paths { coast_path, corners_along, line_path }
import ./plane { Point }

// The point that's this many steps along a line of corners.
fn point_along(corners: [Point], steps: F64) -> Point {
  step = steps.floor().to_int_clamped(0, corners.size - 2)
  corners[step].toward(corners[step + 1], steps - F64(step))
}

// Where those who have come on so far are standing, from the head of the line.
fn line_up(corners: [Point], progress: F64) -> List<Point> {
  count = progress.round().to_int_clamped(0, corners.size - 1)
  List.filled_by(count, i => point_along(corners, progress - F64(i) - 0.5))
}

// Evening falls on the land, and the seam is lit as far as the dancers have got.
pub view DanceFloor(docking: Docking, progress: F64) {
  live seam = line_path(docking.seam)
  live land =
    coast_path(docking.courtship.home.land) + coast_path(docking.courtship.visiting_land())
  live lit = "{progress} {docking.steps()}"

  <path class="dusk" d={@land}/>
  <path class="unlit" d={@seam}/>
  for layer in 0..3 {
    <path class="glow glow-{layer}" d={@seam} pathLength={docking.steps()} stroke-dasharray={@lit}/>
  }
}

pub view Dancers(docking: Docking, progress: F64) {
  live spots = line_up(corners_along(docking.seam), progress)

  if @spots.size > 1 {
    <path
      class="ribbon"
      transform="translate(0 -6.5)"
      d="M{@spots.map(spot => spot.svg()).join("L")}"
    />
  }
  for i, spot in @spots key i {
    <g class="dancer" transform="translate({spot.svg()})"><Dancer index={i}/></g>
  }
}

// The first two are the couple, crowned and in white.
view Dancer(index: Int) {
  <g
    class="figure dress-{index % 6} skin-{index % 5}"
    class.wed={index < 2}
    style.animation-delay="{-index * 110}ms"
  >
    <path class="arms" d="M-7 -8 Q-4 -8 0 -11 Q4 -8 7 -8"/>
    if index % 3 == 1 {
      <path class="legs" d="M-1.5 -4 L-2.5 2 M1.5 -4 L2.5 2"/>
      <path class="dress" d="M-2.6 -12 H2.6 L3.8 -3 H-3.8 Z"/>
    } else {
      <path class="dress" d="M-2 -12 H2 Q2.5 -6 6.5 0.5 Q0 3.5 -6.5 0.5 Q-2.5 -6 -2 -12 Z"/>
    }
    <circle class="head" cy="-15" r="3.4"/>
    if index < 2 {
      <path class="crown" d="M-3.4 -17 l-0.6 -5 l2.3 2.2 l1.7 -3.2 l1.7 3.2 l2.3 -2.2 l-0.6 5 Z"/>
    } else {
      <path class="hair" d="M-3.6 -14.6 a3.6 3.9 0 0 1 7.2 0 q-3.6 -3 -7.2 0 Z"/>
    }
  </g>
}
