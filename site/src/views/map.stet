// The screen that shows what the answers add up to.
import ../game
import ../screens
import ./map_drawing { MapDrawing }

pub view MapScreen() {
  live arrows = game.chart.arrows

  <div class="sheet atlas" id="atlas" tabindex="-1">
    <figure>
      <MapDrawing arrows={@arrows} latest={game.session}/>
      <Legend/>
    </figure>
    <div class="findings">
      <button class="primary" on.click={screens.start_turn()}>
        if game.is_session_over { "Play another session" } else { "Answer the woodpecker" }
      </button>
    </div>
  </div>
}

view Legend() {
  <ul class="legend">
    <li><span class="heard"></span>"What you heard"</li>
    <li><span class="tapped"></span>"What you tapped"</li>
    <li><span class="familiar"></span>"A familiar pattern"</li>
    <li><span class="rings"></span>"It pulled you in"</li>
  </ul>
}
