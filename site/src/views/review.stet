// What the player is shown once their answer has been judged.
import browser
import icons { Icon }
import ../game
import ../keys { Controls }
import ../rules/answer { Answer }
import ../screens
import ../sound/playback { Part }
import ../timeline { Timeline }
import ./comparison { Comparison }
import ./echo_card { EchoEnding, FollowButton }
import ./journey { Journey }
import ./words

pub view Review(answer: Answer) {
  live timeline = Timeline(answer)
  live verdict = words.verdict(answer, is_echo: game.current_echo is not none)
  live parts = Part.all.filter(part => part != :pattern or answer.pull() is not none)
  live sequel = screens.sequel_to(answer)
  live ended = game.ended_echo

  // A tap that comes too late mustn't press a button that has just appeared.
  var is_locked = true

  // The page may still be scrolled to where the last review's buttons were.
  task show_result {
    Window.scroll_into_view("verdict")

    // In very large text, there may be room only for how the echo ended.
    if @ended is not none { Window.scroll_into_view("ending") }
  }

  // The button may be below the window's edge, and scrolling to it would hide the result.
  fn unlock_and_focus(button: HTMLButtonElement) {
    await sleep(700ms)
    @is_locked = false
    button.focus(prevent_scroll: true)
  }

  <div class="verdicts" id="verdict">
    if @ended is some((_, ending)) { <EchoEnding ending={ending}/> }
    <div class="verdict">
      <p class="score"><strong>{answer.score}</strong>" rhythm score"</p>
      <div>
        <h2>{@verdict.headline}</h2>
        <p>{@verdict.detail}</p>
      </div>
    </div>
  </div>
  <figure>
    <Comparison answer={answer} timeline={@timeline}/>
    if answer.speed_percent() is some(percent) {
      <figcaption class="hint">{words.speed(percent)}</figcaption>
    }
  </figure>
  <Controls class="actions replays" class.locked={@is_locked} role="group" aria-label="Play back">
    for part in @parts {
      <button
        class="small {part.name}"
        class.sounding={playback.part == part}
        on.click={playback.play([@timeline.pass(part)])}
      >
        <Icon name={icons.play}/>{part.label}
      </button>
    }
  </Controls>
  if @ended is some((echo, _)) {
    <Controls class="journey-player" class.locked={@is_locked}>
      <button class="small follow" on.click={journey.play(echo)}>
        <Icon name={icons.play}/>"Hear the journey"
      </button>
      <Journey echo={echo}/>
    </Controls>
  }
  <Controls class="actions" class.locked={@is_locked}>
    <button
      class="primary"
      aria-describedby="verdict"
      on.mount={await unlock_and_focus(element)}
      on.click={screens.leave_review(@sequel)}
    >
      {@sequel.label}
    </button>
    if game.reviewed_arrow is some(arrow) { <FollowButton arrow={arrow}/> }
  </Controls>
}
