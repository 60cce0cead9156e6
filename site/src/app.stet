// Docking the Wedding Islands: fit two floating realms together, along the longest coast you can.
import icons { Icon }
import ./band { MusicButton }
import ./commands { hear_key }
import ./drafts
import ./gallery { Gallery }
import ./game
import ./help { Help }
import ./keepsakes
import ./panel { Panel }
import ./rules/wedding { couple }
import ./stage { Stage }

// A draft only goes if the saved album has a dance in its place, or there's nothing to keep, since
// it may be the only copy of the player's work. This isn't beside `keep_draft` in drafts.stet,
// because a claim has to be in the page's first file to cover every handler and task.
claim before drafts.discard(wedding) {
  keepsakes.has_saved(wedding, _) returned true or drafts.is_at_opening() returned true
}

view Page() {
  var shows_album = false
  var shows_help = false

  <main class="light" on.keydown={hear_key(event)}>
    <header>
      <h1>"Docking the Wedding Islands"</h1>
      <nav>
        <button class="ghost" on.click={@shows_album = true}>
          <Icon name={icons.book_heart}/><span>"Album"</span>
        </button>
        <button class="ghost" on.click={@shows_help = true}>
          <Icon name={icons.circle_question_mark}/><span>"How to play"</span>
        </button>
        <MusicButton/>
      </nav>
      <hgroup>
        <p>"Wedding {game.wedding.number}"</p>
        <h2>{couple(game.wedding.number)}</h2>
      </hgroup>
    </header>
    <Stage/>
    <Panel/>
    if @shows_album { <Gallery on.close={@shows_album = false}/> }
    if @shows_help { <Help on.close={@shows_help = false}/> }
  </main>
}
