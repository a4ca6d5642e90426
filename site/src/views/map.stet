// The screen that shows what the answers add up to.
import widgets/dialog
import ../game
import ../saved_map
import ../screens
import ../sound/playback
import ./answer_table { AnswerTable }
import ./echo_card { scroll_to_follow_button }
import ./echo_table { EchoTable, Settlings }
import ./favorites { Favorites }
import ./map_drawing { MapDrawing, scroll_to_picked_arrow, scroll_to_triangle }
import ./sample { Sample, SampleCard }
import ./words

pub view MapScreen() {
  live arrows = saved_map.chart.arrows
  live echoes = saved_map.chart.echoes
  var picked: Sample? = none

  fn pick(choice: Sample, is_from_table: Bool = false) {
    @picked = choice
    choice.play()
    bring_into_view(choice, is_from_table)
  }

  // Another tab may erase the map while an echo's trail is showing.
  task drop_erased_trail {
    run while @picked is some(:echo(echo)) and not @echoes.any(kept => kept == echo)

    playback.stop()
    @picked = none
  }

  fn ask_to_erase() {
    detail = words.erasure(saved_map.chart, game.has_unfinished_echo)
    if await dialog.confirm(
      "Erase your map?",
      detail: detail,
      accept: "Erase",
      is_destructive: true,
    ) {
      game.erase()
      @picked = none
    }
  }

  <div class="sheet atlas" id="atlas" tabindex="-1">
    <figure id="figure">
      <MapDrawing arrows={@arrows} latest={game.session} picked={@picked} on.pick={pick(value)}/>
      <SampleCard sample={@picked}/>
      <Legend has_trail={@picked is some(:echo(_))}/>
    </figure>
    <div class="findings">
      <Favorites chart={saved_map.chart} on.pick={pick(:pattern(value))}/>
      <button class="primary" on.click={screens.start_turn()}>
        if game.has_unfinished_echo {
          "Carry on with the echo"
        } else if game.is_session_over {
          "Play another session"
        } else {
          "Answer the woodpecker"
        }
      </button>
    </div>
    if not @echoes.is_empty() {
      <section class="listing echoes">
        <header><h3>"Your echoes"</h3></header>
        <Settlings chart={saved_map.chart}/>
        <EchoTable echoes={@echoes} on.pick={pick(:echo(value), is_from_table: true)}/>
      </section>
    }
    if not @arrows.is_empty() {
      <section class="listing answers">
        <header>
          <h3>"Your answers"</h3>
          <button class="ghost small" on.click={await ask_to_erase()}>"Erase the map"</button>
        </header>
        <AnswerTable arrows={@arrows} on.pick={pick(:arrow(value), is_from_table: true)}/>
      </section>
    }
    <dialog.ConfirmDialog/>
  </div>
}

// Each scroll goes only as far as it has to, so it hides what an earlier one showed only if the
// window has no room for both. They run from what matters least to what matters most: the whole
// figure with its card and legend, the triangle and any trail on it, the arrow, and its button.
fn bring_into_view(choice: Sample, is_from_table: Bool) {
  // The tables are below the figure, where what they pick would be shown unseen.
  if is_from_table {
    Window.scroll_into_view("figure")
    scroll_to_triangle()
  }

  if choice is :arrow(arrow) {
    scroll_to_picked_arrow()
    scroll_to_follow_button(arrow)
  }
}

view Legend(has_trail: Bool) {
  <ul class="legend">
    <li><span class="heard"></span>"What you heard"</li>
    <li><span class="tapped"></span>"What you tapped"</li>
    <li><span class="familiar"></span>"A familiar pattern"</li>
    <li><span class="rings"></span>"Answers landed here"</li>
    if has_trail { <li><span class="beaded"></span>"The echo’s trail"</li> }
  </ul>
}
