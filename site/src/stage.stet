// The sky, with the two realms in it.
import icons { Icon }
import ./camera
import ./game
import ./hints { Traces }
import ./marks { Contacts, Disputes }
import ./pointer
import ./procession
import ./scene/dancers { DanceFloor, Dancers }
import ./scene/island { Ground, Landmarks, Rock, Roofs, Stance, pivot_of }
import ./scene/sky { Sky }
import ./words

pub view Stage() {
  live is_triumph = procession.is_over
    and game.phase is :docked(docking, _)
    and docking.steps() >= game.best.steps()

  <div class="stage">
    <Sky is_evening={not game.is_arranging} has_fireworks={@is_triumph}/>
    <Herald/>
    <svg
      class="realms"
      class.steerable={game.is_arranging}
      class.dragging={game.is_dragging}
      viewBox={camera.frame.view_box()}
      role="group"
      aria-label="The two realms"
      on.pointerdown={pointer.press(event)}
      on.pointermove={pointer.move(event)}
      on.pointerup={pointer.lift(event)}
      on.pointercancel={pointer.cancel(event)}
      on.pointerleave={pointer.leave()}
      on.wheel={
        // With Ctrl, the wheel is the browser's, to zoom by.
        if event.ctrl { return }
        event.prevent_default()
        pointer.roll(event.dy)
      }
    >
      // This takes the pointer in the sky above and below the drawing's own box.
      <rect x="-9999" y="-9999" width="19998" height="19998" fill="transparent"/>
      <Realms/>
    </svg>
    if game.is_arranging { <Helm/> }
  </div>
}

// Everything in the sky, from the bottom up.
view Realms() {
  live home = game.shown.home
  live visitor = game.shown.visitor
  live moored = Stance { at: pivot_of(@home) }

  <Rock realm={@home} stance={@moored}/>
  <Rock realm={@visitor} stance={camera.stance}/>
  <Ground realm={@home} family={:home} stance={@moored}/>
  <Ground realm={@visitor} family={:visitor} stance={camera.stance}/>
  if game.dance is some(docking) {
    <DanceFloor docking={docking} progress={procession.progress}/>
  } else {
    <Disputes/>
    <Traces/>
    <Contacts/>
  }
  <Landmarks realm={@home} family={:home} stance={@moored}/>
  <Landmarks realm={@visitor} family={:visitor} stance={camera.stance}/>
  if game.dance is some(docking) {
    <Dancers docking={docking} progress={procession.progress}/>
  }
  <Roofs realm={@home} family={:home} stance={@moored}/>
  <Roofs realm={@visitor} family={:visitor} stance={camera.stance}/>
}

view Herald() {
  live report = match game.phase {
    :docked(docking, arranged) => words.land_back(game.wedding.number, arranged, docking)
    else => words.report(game.wedding.number, game.news.outcome)
  }

  live advice = match game.phase {
    :arranging => words.advise(game.wedding.number, game.advice)
    :docked(docking, _) =>
      words.announcement(game.wedding.number, docking.steps(), procession.is_over)
    :comparing(_) => words.best_on_show(game.best.steps())
  }

  <div class="herald" role="status">
    <p class.refused={game.news.outcome.is_refused()}>
      if not @report.is_empty() { <strong>{@report}</strong> " " }
      if game.news.finding is some(finding) {
        <b class="finding">{words.finding(game.wedding.number, finding)}</b> " "
      }
      <span>{@advice}</span>
    </p>
  </div>
}

view Helm() {
  <div class="helm">
    <button on.click={game.turn(-1)}><Icon name={icons.rotate_ccw}/>"Turn left"</button>
    <button on.click={game.turn(1)}><Icon name={icons.rotate_cw}/>"Turn right"</button>
    <button on.click={game.survey_fit()}><Icon name={icons.telescope}/>"Survey this fit"</button>
    <button disabled={not game.can_undo} on.click={game.take_back()}>
      <Icon name={icons.undo_2}/>"Undo"
    </button>
    <button disabled={game.courtship.is_whole()} on.click={game.restore_all()}>
      <Icon name={icons.sprout}/>"Restore land"
    </button>
  </div>
}
