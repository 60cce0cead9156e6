// The figures beside the sky.
import ./entries { NotebookPlace }
import ./game
import ./help { Steps }
import ./rules/courtship { Family }
import ./rules/hex { Hex }
import ./rules/wedding { realm_name }
import ./scene/paths { tile_path }
import ./score { Score }
import ./words

pub view Panel() {
  <section class="panel" aria-label="The match">
    <div class="families">
      for family in Family.all { <Allowance family={family}/> }
    </div>
    <Score/>
    <NotebookPlace/>
    if game.is_arranging and game.notebook.entries.is_empty() { <div class="primer"><Steps/></div> }
  </section>
}

view Allowance(family: Family) {
  live allowance = game.shown.realm(family).chart.allowance
  live left = game.shown.realm(family).allowance_left()

  <div class="family {family.name}">
    <h3>{realm_name(game.wedding.number, family)}</h3>
    <p>"Can spare {@left} of {words.tiles(@allowance)}"</p>
    <div class="tokens">
      for i in 0..@allowance {
        <svg class="token" class.spent={i >= @left} viewBox="-22 -22 44 44" aria-hidden="true">
          <path d={tile_path(Hex {}, 1.0)}/>
        </svg>
      }
    </div>
  </div>
}
