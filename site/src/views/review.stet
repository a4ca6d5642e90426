// What the player is shown once their answer has been judged.
import ../keys { Controls }
import ../rules/answer { Answer }

pub view Review(answer: Answer, on.next) {
  // A tap that comes too late mustn't press a button that has just appeared.
  var is_settled = false

  task settle {
    await sleep(700ms)
    @is_settled = true
  }

  <p class="score"><strong>{answer.score}</strong>" rhythm score"</p>
  <Controls class="actions" class.unsettled={not @is_settled}>
    <button class="primary" autofocus={@is_settled} on.click={on.next()}>
      if answer.tapped is none { "Try it again" } else { "Next phrase" }
    </button>
  </Controls>
}
