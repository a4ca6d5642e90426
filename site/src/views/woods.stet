// The screen where the game is played: two trees, and a card between them that follows the turn.
import icons { Icon }
import ../game { session_size }
import ../keys { Controls }
import ../rules/phrase { Length, Pace }
import ../screens { start_turn }
import ../sound/drumming
import ./echo_card { EchoHeader }
import ./review { Review }
import ./tree { Tree }

pub view Woods() {
  <div
    class="woods"
    class.in-play={game.phrase_in_play is not none}
    on.pointerdown={keys.press_pointer(event)}
  >
    <Tree voice={:woodpecker} label="The woodpecker, on the left tree"/>
    <Tree voice={:you} label="Your bird, on the right tree"/>
    <section class="sheet turn" id="turn" tabindex="-1" aria-label="This turn">
      if game.current_echo is some(echo) { <EchoHeader echo={echo}/> }
      match game.phase {
        :welcome => <Welcome/>
        :listening(_, _) | :waiting(_) | :answering(_, _, _) => <Playing/>
        :paused(_) => <Paused/>
        // Stopping an echo may go straight from one review to another.
        :review(answer) => <Review key={game.current_echo is none} answer={answer}/>
      }
      <footer>
        <Progress/>
        if game.phrase_in_play is none { <Choices/> } else { <TurnControls/> }
      </footer>
    </section>
  </div>
}

view Welcome() {
  <h2>"Can you keep a crooked rhythm crooked?"</h2>
  <p class="lead">
    "This woodpecker drums in the cracks between familiar rhythms. "
    "Your memory will want to tidy them up."
  </p>
  <ol class="steps">
    <li><strong>"Listen"</strong>" to a few knocks."</li>
    <li><strong>"Tap them back"</strong>" on any key, or on the screen."</li>
    <li><strong>"See a map"</strong>" of the rhythms that pull you in."</li>
  </ol>

  // This doesn't take the focus, or a trial tap on the space bar would press it.
  <Controls class="actions">
    <button class="primary" on.click={start_turn()}>
      <Icon name={icons.volume_2}/>"Start listening"
    </button>
  </Controls>
  <p class="hint">
    "Turn your sound on, and try a tap now with the space bar or on the screen. The blue bird is you. Enter starts the game."
  </p>
}

view Playing() {
  live is_listening = game.phase is :listening(_, _)
  live expected = game.phrase_in_play?.knock_count() else 0
  live done = match game.phase {
    :listening(phrase, starts_at) => phrase.knocks().count(time => starts_at + time <= drumming.now)
    :answering(_, taps, _) => taps.count()
    else => 0
  }

  <div class="pad" class.yours={not @is_listening}>
    <h2 aria-live="assertive">
      if @is_listening { "Listen…" } else { "Your turn" }
    </h2>
    // The beads are evenly spaced, so they count the knocks without giving the rhythm away.
    <div class="beads" role="img" aria-label="{@done} of {@expected}">
      for i in 0..max(@expected, @done) {
        <span class.done={i < @done} class.extra={i >= @expected}></span>
      }
    </div>
    <p class="lead">
      if @is_listening {
        "Hold the {@expected} knocks in your head."
      } else {
        "Tap here, or on any key. Faster or slower is fine."
      }
    </p>
  </div>
}

// These keep to the card's corner, away from a pointer that has just started the turn.
view TurnControls() {
  <Controls class="actions">
    <button class="ghost small" on.click={start_turn()}>
      <Icon name={icons.rotate_ccw}/>"Hear it again"
    </button>
    <button class="ghost small" on.click={game.pause()}><Icon name={icons.pause}/>"Pause"</button>
  </Controls>
}

view Paused() {
  <h2>"Paused"</h2>
  <p class="lead">"The woodpecker will wait, and drum that phrase again."</p>
  <Controls class="actions">
    <button class="primary" autofocus on.click={start_turn()}>"Carry on"</button>
  </Controls>
}

view Progress() {
  <p class="progress">
    <span class="notches" aria-hidden="true">
      for i in 0..session_size { <span class.done={i < game.session.size}></span> }
    </span>
    "{game.session.size} of {session_size} mapped"
  </p>
}

view Choices() {
  // On the welcome, the keys go back to doing what its hint says.
  fn return_focus() {
    if game.phase is :welcome { Window.focus("turn") }
  }

  fn choose_length(length: Length) {
    game.set_length(length)
    return_focus()
  }

  fn choose_pace(pace: Pace) {
    game.set_pace(pace)
    return_focus()
  }

  <div class="choices">
    <Controls class="segmented" role="group" aria-label="Length of the next phrase">
      for length in Length.all {
        <button class="small" aria-pressed={game.length == length} on.click={choose_length(length)}>
          {length.label}
        </button>
      }
    </Controls>
    <Controls class="segmented" role="group" aria-label="Speed of the next phrase">
      for pace in Pace.all {
        <button class="small" aria-pressed={game.pace == pace} on.click={choose_pace(pace)}>
          {pace.label}
        </button>
      }
    </Controls>
  </div>
}
