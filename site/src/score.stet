// The length of the seam beside the best that the page found, and what can be done next.
import icons { Icon }
import ./address
import ./game
import ./hints { HintButton }
import ./procession
import ./rules/verdict { judge, most_rings }
import ./rules/wedding { Number }
import ./words

pub view Score() {
  live yours = match game.phase {
    :arranging => game.stretch.size
    :docked(_, _) => procession.steps_taken
    :comparing(own) => own.steps()
  }

  live scale = max(@yours, game.best.steps())

  <dl class="gauges">
    <Gauge
      class="yours"
      label={if game.is_arranging { "Your longest stretch" } else { "Your dance" }}
      steps={@yours}
      scale={@scale}
    />
    <Gauge class="best" label="Best the page found" steps={game.best.steps()} scale={@scale}/>
  </dl>
  <div class="outcome">
    if game.is_arranging {
      <button class="primary" disabled={not game.can_dock} on.click={game.dock()}>
        <Icon name={icons.anchor}/>"Dock and dance"
      </button>
      <HintButton/>
      if hints.explanation is some(text) { <p class="hint">{text}</p> }
      if game.record is some(record) {
        <button
          class="ghost"
          disabled={record.courtship == game.courtship}
          on.click={game.return_to_record()}
        >
          "Back to my best, of {words.steps(record.steps())}"
        </button>
      }
    } else if not procession.is_over {
      <button autofocus on.click={procession.skip()}>"Skip to the end"</button>
    } else {
      <Verdict steps={@yours}/>
      <Choices/>
    }
  </div>
}

view Gauge(label: Str, steps: Int, scale: Int, ...div) {
  <div ...>
    <dt>{label}</dt>
    <dd>{words.steps(steps)}</dd>
    <dd class="bar" aria-hidden="true"><span style.width="{100 * steps / scale}%"></span></dd>
  </div>
}

view Verdict(steps: Size) {
  live verdict = judge(steps, game.best.steps())

  <div class="verdict">
    <Rings count={@verdict.rings}/>
    <h3>{@verdict.title}</h3>
    <p>{words.comparison(steps, game.best.steps())}</p>
  </div>
}

pub view Rings(count: Int) {
  <svg class="rings" viewBox="0 0 76 32" role="img" aria-label="{count} of {most_rings} rings">
    for i in reverse 0..most_rings {
      <circle class.won={i < count} cx={16 + 22 * i} cy="16" r="12.5"/>
    }
  </svg>
}

view Choices() {
  live can_improve = game.phase is :docked(docking, _) and docking.steps() < game.best.steps()

  if Number.of(game.wedding.number + 1) is some(next) {
    <button
      class.primary={not @can_improve}
      autofocus={not @can_improve}
      on.click={address.go_to(next)}
    >
      "Next wedding"<Icon name={icons.arrow_right}/>
    </button>
  }
  <button class.primary={@can_improve} autofocus={@can_improve} on.click={game.undock()}>
    "Undock and try again"
  </button>
  if @can_improve {
    <button class="ghost" on.click={game.show_best()}>"Show the page's best"</button>
  }
}
