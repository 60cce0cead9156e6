// The album, a season at a time, with a picture of each wedding.
import icons { Icon }
import widgets/dialog { Dialog }
import ./game
import ./keepsakes
import ./rules/courtship { Courtship }
import ./rules/edge { Edge }
import ./rules/hex { Hex }
import ./rules/published { best_steps }
import ./rules/verdict { judge }
import ./rules/wedding { Number, Wedding, couple, last_number, season_length }
import ./scene/paths { coast_path, line_path }
import ./scene/plane { Frame, center_of }
import ./score { Rings }
import ./words

const seasons: Int = last_number / season_length

pub view Gallery(on.close) {
  var season = (game.wedding.number - 1) / season_length + 1
  live numbers = List.filled_by(season_length, i => Number((@season - 1) * season_length + i + 1))

  <Dialog class="gallery" aria-label="The album" on.close={on.close()}>
    <header>
      <button
        class="icon ghost"
        aria-label="Earlier season"
        disabled={@season == 1}
        on.click={@season -= 1}
      >
        <Icon name={icons.chevron_left}/>
      </button>
      <h2>"Season {@season}"</h2>
      <button
        class="icon ghost"
        aria-label="Later season"
        disabled={@season == seasons}
        on.click={@season += 1}
      >
        <Icon name={icons.chevron_right}/>
      </button>
      <button class="icon ghost close" aria-label="Close" autofocus on.click={on.close()}>
        <Icon name={icons.x}/>
      </button>
    </header>
    <ul>
      for number in @numbers {
        <li><Card number={number} on.choose={on.close()}/></li>
      }
    </ul>
  </Dialog>
}

view Card(number: Number, on.choose) {
  live wedding = Wedding(number)
  live docking = keepsakes.album.dance_at(@wedding)
  live best = best_steps(number)

  <a
    href="?wedding={number}"
    aria-current={if number == game.wedding.number { "page" }}
    on.click={on.choose()}
  >
    <Portrait
      courtship={@docking?.courtship else @wedding.opening(Hex { q: 1 })}
      seam={@docking?.seam else []}
    />
    <strong>"{number}. {couple(number)}"</strong>
    <span class="result">
      if @docking is some(docking) {
        <Rings count={judge(docking.steps(), @best).rings}/>
        "{docking.steps()} of {words.steps(@best)}"
      } else {
        "Not yet wed"
      }
    </span>
  </a>
}

pub view Portrait(courtship: Courtship, seam: [Edge]) {
  live frame = Frame.around((courtship.home.land + courtship.visiting_land()).map(center_of), 45.0)

  <svg
    class="portrait"
    class.wed={not seam.is_empty()}
    viewBox={@frame.view_box()}
    aria-hidden="true"
  >
    <path class="home" d={coast_path(courtship.home.land)}/>
    <path class="visitor" d={coast_path(courtship.visiting_land())}/>
    <path class="joined" d={line_path(seam)}/>
  </svg>
}
