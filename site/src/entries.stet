// The notebook's entries, to compare, choose and strike out.
import icons { Icon }
import ./gallery { Portrait }
import ./game
import ./rules/docking { Docking }
import ./rules/notebook { most_entries }
import ./words

// It takes the focus when the entry that had it is struck out.
pub view Entries() {
  <section class="notebook" aria-label="Notebook" tabindex="-1">
    <h3>"Notebook " <small>"{game.notebook.entries.size} of {most_entries}"</small></h3>
    if game.notebook.entries.is_empty() { <p>"Survey a fit to keep it here."</p> }
    <ol>
      for i, entry in game.notebook.entries key entry.courtship.pose {
        <Entry entry={entry} position={i + 1}/>
      }
    </ol>
    if game.is_notebook_unsaved {
      <p class="danger" role="alert">"This browser couldn't save the notebook."</p>
    }
  </section>
}

view Entry(entry: Docking, position: Int) {
  live is_here = game.shown.pose == entry.courtship.pose

  <li>
    <button
      class="plain entry"
      aria-current={if @is_here { "true" }}
      disabled={not game.is_arranging}
      on.click={game.choose(entry)}
    >
      <Portrait courtship={entry.courtship} seam={entry.seam}/>
      <span>
        <b class="worth">{words.steps(entry.steps())}</b>
        " "
        <small class="losses">
          "Green loses {entry.loss(:home)}, purple {entry.loss(:visitor)}"
        </small>
      </span>
      if @is_here { <Icon name={icons.map_pin}/> }
    </button>
    <button
      class="icon ghost"
      aria-label="Strike out entry {position}, of {words.steps(entry.steps())}"
      on.click={game.strike_out(entry)}
    >
      <Icon name={icons.x}/>
    </button>
  </li>
}
