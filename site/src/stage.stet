// The sky, with the two realms in it.
import icons { Icon }
import ./camera
import ./game
import ./marks { Contacts, Disputes }
import ./pointer
import ./rules/courtship { Courtship }
import ./scene/island { Ground, Landmarks, Rock, Stance, pivot_of }
import ./scene/sky { Sky }
import ./words

pub view Stage() {
  <div class="stage">
    <Sky/>
    <Herald/>
    <svg
      class="realms"
      class.dragging={game.is_dragging}
      viewBox={camera.frame.view_box()}
      role="group"
      aria-label="The two realms"
      on.pointerdown={pointer.press(event)}
      on.pointermove={pointer.move(event)}
      on.pointerup={pointer.lift(event)}
      on.pointercancel={pointer.cancel(event)}
      on.pointerleave={pointer.leave()}
      on.wheel={
        // With Ctrl, the wheel is the browser's, to zoom by.
        if event.ctrl { return }
        event.prevent_default()
        pointer.roll(event.dy)
      }
    >
      <Realms courtship={game.courtship}>
        <Disputes/>
        <Contacts/>
      </Realms>
    </svg>
    <Helm/>
  </div>
}

// The children lie on the ground, under the landmarks.
view Realms(courtship: Courtship, children: view()) {
  live home = courtship.home
  live visitor = courtship.visitor
  live moored = Stance { at: pivot_of(@home) }

  <Rock realm={@home} stance={@moored}/>
  <Rock realm={@visitor} stance={camera.stance}/>
  <Ground realm={@home} family={:home} stance={@moored}/>
  <Ground realm={@visitor} family={:visitor} stance={camera.stance}/>
  children()
  <Landmarks realm={@home} family={:home} stance={@moored}/>
  <Landmarks realm={@visitor} family={:visitor} stance={camera.stance}/>
}

view Herald() {
  live report = words.report(game.wedding.number, game.outcome)

  <div class="herald" role="status">
    <p class.refused={game.outcome.is_refused()}>
      if not @report.is_empty() { <strong>{@report}</strong> " " }
      <span>{words.advice(game.wedding.number, game.courtship, game.stretch.size)}</span>
    </p>
  </div>
}

view Helm() {
  live is_whole = game.courtship.home.cuts.is_empty() and game.courtship.visitor.cuts.is_empty()

  <div class="helm">
    <button on.click={game.turn(-1)}><Icon name={icons.rotate_ccw}/>"Turn left"</button>
    <button on.click={game.turn(1)}><Icon name={icons.rotate_cw}/>"Turn right"</button>
    <button disabled={not game.can_undo} on.click={game.take_back()}>
      <Icon name={icons.undo_2}/>"Undo"
    </button>
    <button disabled={@is_whole} on.click={game.restore_all()}>
      <Icon name={icons.sprout}/>"Restore land"
    </button>
  </div>
}
