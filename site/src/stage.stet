// The sky, with the two realms in it.
import ./game
import ./rules/courtship { Family }
import ./scene/island { Ground, Landmarks, Rock, Stance, pivot_of }
import ./scene/plane { Frame, center_of }
import ./scene/sky { Sky }

fn stance_of(family: Family) -> Stance {
  if family == :home { return Stance { at: pivot_of(game.courtship.home) } }
  Stance { at: center_of(game.courtship.pivot()), degrees: 60.0 * F64(game.courtship.pose.turn) }
}

pub view Stage() {
  live land = game.courtship.home.land + game.courtship.visiting_land()

  <div class="stage">
    <Sky/>
    <svg
      class="realms"
      viewBox={Frame.around(@land.map(center_of), 90.0).view_box()}
      role="img"
      aria-label="The two realms"
    >
      for family in Family.all {
        <Rock realm={game.courtship.realm(family)} stance={stance_of(family)}/>
      }
      for family in Family.all {
        <Ground realm={game.courtship.realm(family)} family={family} stance={stance_of(family)}/>
      }
      for family in Family.all {
        <Landmarks realm={game.courtship.realm(family)} family={family} stance={stance_of(family)}/>
      }
    </svg>
  </div>
}
