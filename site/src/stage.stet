// The sky, with the two realms in it.
import icons { Icon }
import ./camera
import ./game
import ./pointer
import ./rules/courtship { Courtship }
import ./scene/island { Ground, Landmarks, Rock, Stance, pivot_of }
import ./scene/sky { Sky }

pub view Stage() {
  <div class="stage">
    <Sky/>
    <svg
      class="realms"
      class.dragging={game.is_dragging}
      viewBox={camera.frame.view_box()}
      role="group"
      aria-label="The two realms"
      on.pointerdown={pointer.press(event)}
      on.pointermove={pointer.move(event)}
      on.pointerup={pointer.lift(event)}
      on.pointercancel={pointer.cancel(event)}
      on.wheel={
        // With Ctrl, the wheel is the browser's, to zoom by.
        if event.ctrl { return }
        event.prevent_default()
        pointer.roll(event.dy)
      }
    >
      <Realms courtship={game.courtship}/>
    </svg>
    <Helm/>
  </div>
}

view Realms(courtship: Courtship) {
  live home = courtship.home
  live visitor = courtship.visitor
  live moored = Stance { at: pivot_of(@home) }

  <Rock realm={@home} stance={@moored}/>
  <Rock realm={@visitor} stance={camera.stance}/>
  <Ground realm={@home} family={:home} stance={@moored}/>
  <Ground realm={@visitor} family={:visitor} stance={camera.stance}/>
  <Landmarks realm={@home} family={:home} stance={@moored}/>
  <Landmarks realm={@visitor} family={:visitor} stance={camera.stance}/>
}

view Helm() {
  <div class="helm">
    <button on.click={game.turn(-1)}><Icon name={icons.rotate_ccw}/>"Turn left"</button>
    <button on.click={game.turn(1)}><Icon name={icons.rotate_cw}/>"Turn right"</button>
    <button disabled={not game.can_undo} on.click={game.take_back()}>
      <Icon name={icons.undo_2}/>"Undo"
    </button>
  </div>
}
