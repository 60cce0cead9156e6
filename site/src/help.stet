// How to play.
import widgets/dialog { Dialog }
import widgets/shortcuts
import ./commands { commands }

// The short version, which stays beside the sky.
pub view Steps() {
  <ol class="steps">
    <li>
      <strong>"Fit."</strong>
      " Drag and turn the purple realm, looking for coasts that nearly interlock."
    </li>
    <li><strong>"Shave."</strong>" Tap away the overlaps. Towers and orchards have to stay."</li>
    <li><strong>"Dance."</strong>" Dock, and the longest unbroken seam is your score."</li>
  </ol>
}

pub view Help(on.close) {
  <Dialog class="help" aria-label="How to play" on.close={on.close()}>
    <h2 tabindex="-1" autofocus>"How to play"</h2>
    <Steps/>
    <h3>"What the families allow"</h3>
    <ul>
      <li>
        "Each gives up only so many tiles, and only from its coast. Plain land that's cut loose falls, and counts too."
      </li>
      <li>"No cut may remove a tower or an orchard, or set one adrift."</li>
      <li>
        "Tapping an overlap takes it from the green realm, then from the purple one instead, and then from neither. A family that objects is passed over."
      </li>
      <li>"Tap a dashed tile to put it back. Nothing is final, even after the dance."</li>
      <li>
        "When you dock, the families first take back all that they can of their lost land that lies in open sky."
      </li>
    </ul>
    <h3>"Surveys and the notebook"</h3>
    <ul>
      <li>
        "“Survey this fit” finds what the purple realm's turn and place are worth: the longest dance "
        "to be had by sharing out the overlap. It starts from whole realms, changes nothing, and costs no rings."
      </li>
      <li>
        "Each wedding's notebook keeps the five best fits that you've surveyed, and marks the one that you're in."
      </li>
      <li>
        "Choose an entry to fly there, with the survey's cuts in place of yours. Undo brings yours back. "
        "The bin beside an entry strikes it out."
      </li>
    </ul>
    <h3>"The score"</h3>
    <p>
      "The guests take one step for each side of a tile along the gold seam. White stretches touch too, "
      "but don't count. Matching the page's best earns three rings, and four fifths of it earns two."
    </p>
    <h3>"Keys"</h3>
    <shortcuts.Sheet class="keys" commands={commands}/>
    <p>
      "Tab goes to each overlap and each entry, and Enter taps or chooses it. "
      "The mouse wheel turns the realm, and two fingers zoom."
    </p>
    <footer><button class="primary" on.click={on.close()}>"Back to the wedding"</button></footer>
  </Dialog>
}
