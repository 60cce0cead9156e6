// Docking the Wedding Islands: fit two floating realms together, along the longest coast you can.
import ./commands { hear_key }
import ./game
import ./panel { Panel }
import ./rules/wedding { couple }
import ./stage { Stage }

view Page() {
  <main class="light" on.keydown={hear_key(event)}>
    <header>
      <h1>"Docking the Wedding Islands"</h1>
      <p class="number">"Wedding {game.wedding.number}"</p>
      <h2>{couple(game.wedding.number)}</h2>
    </header>
    <Stage/>
    <Panel/>
  </main>
}
