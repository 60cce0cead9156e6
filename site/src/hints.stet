// Hints, which trace the page's best seam on one coast, and then on the other.
import icons { Icon }
import ./camera
import ./drawing
import ./game
import ./rules/courtship { Family }
import ./rules/edge { Edge }
import ./rules/wedding { realm_name }
import ./scene/island { pivot_of }
import ./scene/paths { line_path }
import ./scene/plane { Point, point_of }

type Hint = hidden | one_coast | both_coasts

var hint = Hint.hidden

task forget {
  restart on game.wedding.number

  @hint = :hidden
}

// What the hint means. It's none while there isn't one.
pub live explanation: Text? = match @hint {
  :hidden => none
  :one_coast => "The best seam that the page found runs along the dotted line on {realm_name(game.wedding.number, :home)}."
  :both_coasts =>
    "Turn until both hearts are upright, lay one on the other, and shave what overlaps."
}

table Hint.offer(self) -> (Str, Hint) {
  :hidden      => ("Ask for a hint", :one_coast)
  :one_coast   => ("Another hint", :both_coasts)
  :both_coasts => ("Hide the hints", :hidden)
}

pub fn ask() {
  if game.is_arranging { @hint = @hint.offer().1 }
}

pub view HintButton() {
  <button on.click={ask()}><Icon name={icons.lightbulb}/>{@hint.offer().0}</button>
}

// A heart is over 14 units across however it's turned, so this keeps it over 16 pixels.
const least_pixels_a_unit = 1.25

// The size of the drawing's box, in pixels. It's only measured while there's a heart to draw.
var box: Point? = none

task measure {
  run while @hint != :hidden

  await drawing.watch_box(now => @box = now.map(rect => Point { x: rect.width, y: rect.height }))
}

live heart_scale = if @box is some(pixels) and pixels.x > 0.0 and pixels.y > 0.0 {
  max(1.0, least_pixels_a_unit * camera.frame.units_per_pixel(pixels))
} else {
  1.0
}

pub view Traces() {
  live on_home = game.best.seam_on(:home)
  live on_visitor = game.best.seam_on(:visitor)

  if @hint != :hidden { <Trace family={:home} seam={@on_home}/> }
  if @hint == :both_coasts {
    <g transform={camera.stance.transform(pivot_of(game.courtship.visitor))}>
      <Trace family={:visitor} seam={@on_visitor}/>
    </g>
  }
}

// A heart stands upright when its realm is turned the right way.
view Trace(family: Family, seam: [Edge]) {
  live tilt = -60 * game.best.courtship.pose_of(family).turn

  <g class="trace {family.name}">
    <path class="tape" d={line_path(seam)}/>
    <path class="dots" d={line_path(seam)}/>
    <path
      class="heart"
      transform="translate({point_of(seam[0].start()).svg()}) rotate({@tilt}) scale({@heart_scale.to_fixed(2)})"
      d="M0 8 C-14 -2 -6 -12 0 -4 C6 -12 14 -2 0 8 Z"
    />
  </g>
}
