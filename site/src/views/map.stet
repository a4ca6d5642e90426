// The screen that shows what the answers add up to.
import widgets/dialog
import ../game
import ../saved_map
import ../screens
import ./favorites { Favorites }
import ./logbook { Logbook }
import ./map_drawing { MapDrawing }
import ./sample { Sample, SampleCard }

pub view MapScreen() {
  live arrows = saved_map.chart.arrows
  var picked: Sample? = none

  fn pick(choice: Sample) {
    @picked = choice
    choice.play()
  }

  fn ask_to_erase() {
    detail = "This removes {@arrows.size.with_noun("arrow", "arrows")}, and can’t be undone."
    if await dialog.confirm(
      "Erase your map?",
      detail: detail,
      accept: "Erase",
      is_destructive: true,
    ) {
      game.erase()
      @picked = none
    }
  }

  <div class="sheet atlas" id="atlas" tabindex="-1">
    <figure>
      <MapDrawing arrows={@arrows} latest={game.session} picked={@picked} on.pick={pick(value)}/>
      <SampleCard sample={@picked}/>
      <Legend/>
    </figure>
    <div class="findings">
      <Favorites chart={saved_map.chart} on.pick={pick(:pattern(value))}/>
      <button class="primary" on.click={screens.start_turn()}>
        if game.has_unfinished_echo {
          "Carry on with the echo"
        } else if game.is_session_over {
          "Play another session"
        } else {
          "Answer the woodpecker"
        }
      </button>
    </div>
    if not @arrows.is_empty() {
      <section class="logbook">
        <header>
          <h3>"Your answers"</h3>
          <button class="ghost small" on.click={await ask_to_erase()}>"Erase the map"</button>
        </header>
        <Logbook arrows={@arrows} on.pick={pick(:arrow(value))}/>
      </section>
    }
    <dialog.ConfirmDialog/>
  </div>
}

view Legend() {
  <ul class="legend">
    <li><span class="heard"></span>"What you heard"</li>
    <li><span class="tapped"></span>"What you tapped"</li>
    <li><span class="familiar"></span>"A familiar pattern"</li>
    <li><span class="rings"></span>"Answers landed here"</li>
  </ul>
}
