// The notebook's entries, to compare, choose and strike out.
import icons { Icon }
import widgets/dialog { Sheet }
import ./gallery { Portrait }
import ./game
import ./rules/docking { Docking }
import ./rules/notebook { most_entries }
import ./words

// It takes the focus when the entry that had it is struck out.
view Entries(on.choose) {
  <section class="notebook" aria-label="Notebook" tabindex="-1">
    <h3>"Notebook " <small>"{game.notebook.entries.size} of {most_entries}"</small></h3>
    if game.notebook.entries.is_empty() { <p>"Survey a fit to keep it here."</p> }
    <ol>
      for i, entry in game.notebook.entries key entry.courtship.pose {
        <Entry entry={entry} position={i + 1} on.choose={on.choose()}/>
      }
    </ol>
    if game.notebook.is_unsaved {
      <p class="danger" role="alert">"This browser couldn't save the notebook."</p>
    }
  </section>
}

view Entry(entry: Docking, position: Int, on.choose) {
  live is_here = game.shown.pose == entry.courtship.pose

  <li>
    <button
      class="plain entry"
      aria-current={if @is_here { "true" }}
      disabled={not game.is_arranging}
      on.click={
        game.choose(entry)
        on.choose()
      }
    >
      <Portrait courtship={entry.courtship} seam={entry.seam}/>
      <span>
        <b class="worth">{words.steps(entry.steps())}</b>
        " "
        <small class="losses">
          "Green loses {entry.loss(:home)}, purple {entry.loss(:visitor)}"
        </small>
      </span>
      if @is_here { <Icon name={icons.map_pin}/> }
    </button>
    <button
      class="icon ghost"
      aria-label="Strike out entry {position}, of {words.steps(entry.steps())}"
      on.click={game.notebook.strike_out(entry)}
    >
      <Icon name={icons.trash}/>
    </button>
  </li>
}

// A small screen has no room for the entries beside the sky, so there they're behind a button.
pub view NotebookPlace() {
  var is_open = false

  <div class="in-panel"><Entries/></div>
  <button
    class="opener"
    aria-label="Notebook, {game.notebook.entries.size} of {most_entries}"
    aria-haspopup="dialog"
    on.click={@is_open = true}
  >
    <span><Icon name={icons.notebook_pen}/>"{game.notebook.entries.size}"</span>
    "Notebook"
  </button>
  if @is_open {
    <Sheet class="sheet" side={:bottom} aria-label="Notebook" on.close={@is_open = false}>
      <button class="icon ghost close" aria-label="Close" on.click={@is_open = false}>
        <Icon name={icons.x}/>
      </button>
      <Entries on.choose={@is_open = false}/>
    </Sheet>
  }
}
