// The parts of the turn's card that belong to an echo, and the button that starts one.
import icons { Icon }
import ../game
import ../keys { Controls }
import ../rules/chart { Arrow }
import ../rules/echo { Echo, Ending, max_answers }
import ../screens
import ./words

pub view FollowButton(arrow: Arrow) {
  if game.can_follow(arrow) {
    <button class="follow" id="follow" on.click={screens.start_echo(arrow)}>
      <Icon name={icons.repeat}/>"Follow the echo"
    </button>
  }
}

pub fn scroll_to_follow_button(arrow: Arrow) {
  if game.can_follow(arrow) { Window.scroll_into_view("follow") }
}

pub view EchoHeader(echo: Echo) {
  <header class="echo-header">
    <p><strong>"Echo: "</strong>"{echo.answers.size} of {max_answers} answers done"</p>
    if echo.ending() is none {
      <Controls>
        <button class="ghost small" on.click={game.leave_echo()}>"Stop the echo"</button>
      </Controls>
    }
  </header>
}

pub view EchoEnding(ending: Ending) {
  <div class="ending" id="ending">
    <h2>"The echo {words.outcome(ending)}"</h2>
    <p>
      match ending {
        :flew_off => "One of your gaps was under a tenth of the three, which is beyond the triangle’s edge."
        :settled(_) => "Your last two answers were both close to it."
        :unsettled => "No two answers in a row were close to the same pattern."
      }
    </p>
  </div>
}
