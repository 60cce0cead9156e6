// What part of the sky is in view, and where the visitor is drawn. Both glide after the game.
import ./game
import ./rules/courtship { Courtship }
import ./scene/island { Stance, pivot_of }
import ./scene/paths { corners_along }
import ./scene/plane { Frame, Point, center_of }

live resting_stance = Stance {
  at: center_of(game.shown.pivot()),
  degrees: 60.0 * F64(game.shown.pose.turn),
}

live subject = match game.dance {
  some(docking) => Frame.around(corners_along(docking.seam), 65.0).at_least(300.0)
  none => both_realms(game.shown)
}

var aim = @subject.grown(1.1)

// What was in view when the player last pinched. Their zoom lasts until that changes.
var pinched_subject: Frame? = none

pub var frame = @aim
pub var stance = @resting_stance

// The visitor counts as the circle that it turns in, so that turning it doesn't move the camera.
fn both_realms(courtship: Courtship) -> Frame {
  pivot = pivot_of(courtship.visitor)
  reach =
    courtship.visitor.chart.land.map(tile => (center_of(tile) - pivot).length()).max() else 0.0
  center = center_of(courtship.pivot())
  corners = [center - Point { x: reach, y: reach }, center + Point { x: reach, y: reach }]
  Frame.around(courtship.home.chart.land.map(center_of) + corners, 36.0)
}

// The camera keeps still during a drag, and for as long as its view is a fair one.
task take_aim {
  run while not game.is_dragging
  restart on @subject

  if @pinched_subject == @subject { return }
  @pinched_subject = none
  if not @aim.holds(@subject) or not @subject.grown(1.4).holds(@aim) { @aim = @subject.grown(1.1) }
}

// The view can be magnified up to four times, and its middle can't leave the realms.
pub fn pinch(about: Point, scale: F64, shift: Point) {
  next = @frame.pinched(about, scale, shift)
  zoom = @subject.size().x / next.size().x
  if not (0.6 <= zoom <= 4.0 and @subject.holds(Frame.around([next.center()], 0.0))) { return }
  (@aim, @frame, @pinched_subject) = (next, next, @subject)
}

// At each new wedding, the visitor flies in from afar.
task arrive {
  restart on game.wedding.number

  @aim = @subject.grown(1.1)
  @frame = @aim.grown(1.3)
  @stance = Stance {
    ..@resting_stance,
    at: pivot_of(game.shown.home).toward(@resting_stance.at, 3.0),
  }
}

task glide {
  run while @frame != @aim or @stance != @resting_stance

  is_calm = Window.matches_media("(prefers-reduced-motion: reduce)")
  var last_frame = await Window.next_frame()
  loop {
    now = await Window.next_frame()
    elapsed = if is_calm { F64.infinity() } else { now - last_frame }
    last_frame = now
    @frame = @frame.toward(@aim, 1.0 - (-elapsed / 160.0).exp())
    @stance = @stance.toward(@resting_stance, 1.0 - (-elapsed / 55.0).exp())
  }
}
