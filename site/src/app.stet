// Ratings Desk turns a season's statistics into a sports game's ratings.
import icons { Icon }
import ./views/player_table { PlayerTable }

view Page() {
  <div class="desk">
    <header class="bar">
      <h1><Icon name={icons.shirt}/>"Ratings Desk"</h1>
      <p class="wide-only">"Season statistics in, game ratings out"</p>
    </header>
    <main>
      <PlayerTable/>
    </main>
  </div>
}
