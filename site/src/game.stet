// The turns of a session: the woodpecker drums, the player answers, and the answer is judged.
import ./rules/answer { Answer }
import ./rules/chart { Arrow }
import ./rules/echo { Echo, Ending, Finished }
import ./rules/phrase { Length, Pace, Phrase }
import ./rules/taps { Taps }
import ./saved_map
import ./sound/drumming
import ./sound/playback
import ./sound/speaker { Speaker }
import ./sound/strokes { strokes_of }
import ./timeline { Timeline }

// A session ends when it has added this many arrows to the map.
pub const session_size = 10

// The woodpecker waits this long before its first knock.
const lead_in_ms = 800

// The player's turn begins this long after the last knock, so tapping along isn't an answer.
const handover_ms = 250

pub type Phase =
  | welcome
  | listening(Phrase, starts_at: Int)
  | waiting(Phrase)
  | answering(Phrase, Taps, first_tap_at: F64)
  | paused(Phrase)
  | review(Answer)

// An echo borrows the turns, and then the session goes back to the phase that it interrupted.
data Detour { echo: Echo, interrupted: Phase }

pub var phase = Phase.welcome
pub var length = Length.once
pub var pace = Pace.usual
pub var session = List<Arrow>()
var detour: Detour? = none

pub live is_session_over = @session.size >= session_size

// The echo that's being followed. A finished one stays until its last review has been left.
pub live current_echo: Echo? = @detour?.echo
pub live has_unfinished_echo = @current_echo is some(echo) and echo.ending() is none

// That echo and how it ended, once it has.
pub live ended_echo: (Echo, Ending)? = if @current_echo is some(echo)
    and echo.ending() is some(ending) {
  (echo, ending)
} else {
  none
}

// The arrow that the answer under review added to the map, if it added one.
pub live reviewed_arrow: Arrow? = match @phase {
  :review(answer) if answer.tapped is not none and @detour is none => @session.last()
  else => none
}

// The phrase that's being drummed or answered, if one is.
pub live phrase_in_play: Phrase? = match @phase {
  :listening(phrase, _) | :waiting(phrase) | :answering(phrase, _, _) => phrase
  :welcome | :paused(_) | :review(_) => none
}

// In an echo, the phrase is the last complete answer, or at first the arrow's end.
tested claim if @current_echo is some(echo) and @phrase_in_play is some(phrase) {
  phrase.rhythm == (echo.answers.last() else echo.arrow.tapped) and echo.ending() is none
}

// Every phrase is drummed at the chosen pace. The choice isn't offered during a turn.
tested claim if @phrase_in_play is some(phrase) { phrase.pace == @pace }

pub fn set_length(choice: Length) { @length = choice }

pub fn set_pace(choice: Pace) {
  // Choosing draws no new phrase, interrupts no playback and leaves the saved map alone.
  claim never uses Random
  claim never uses Speaker
  claim never uses Storage

  @pace = choice
}

// Starts the next turn. A phrase that hasn't reached the map yet is drummed again, since its region
// is still the emptiest.
pub fn carry_on() {
  if @current_echo is some(echo) and echo.ending() is none { return drum(echo.phrase(@length)) }
  leave_echo()
  if @is_session_over { @session = [] }
  drum(match @phase {
    :listening(phrase, _)
      | :waiting(phrase)
      | :answering(phrase, _, _)
      | :paused(phrase) => Phrase { ..phrase, length: @length }
    :review(answer) if answer.tapped is none => Phrase { ..answer.phrase, length: @length }
    :welcome | :review(_) => saved_map.chart.next_phrase(@length, Random.below(1_000_000))
  })
}

// Another tab may have erased an arrow that this one still has under review, or picked.
pub fn can_follow(arrow: Arrow) -> Bool {
  Echo.begin(arrow) is not none and saved_map.chart.arrows.has(arrow)
}

pub fn follow_echo(arrow: Arrow) {
  echo = Echo.begin(arrow) else return
  leave_echo()
  @detour = Detour { echo, interrupted: @phase }
  carry_on()
}

// Throws away an echo that's unfinished. One that has finished is already saved.
pub fn leave_echo() {
  Detour { interrupted, .. } = @detour.take() else return
  pause()
  @phase = interrupted
}

// The pace is applied only here, so it has no say in which rhythm comes next.
action drum(next: Phrase) {
  restart if running

  finish_after_silence.stop()
  playback.stop()
  phrase = next.at(@pace)
  knocks = phrase.knocks()
  start = drumming.play(strokes_of(:woodpecker, knocks), delay_ms: lead_in_ms)
  @phase = :listening(phrase, start)
  await drumming.wait_until(start + knocks[knocks.size - 1] + handover_ms)
  @phase = :waiting(phrase)
}

// `time_stamp` is the event's own, since a busy page may run the handler much later.
pub fn tap(time_stamp: F64) {
  match @phase {
    :welcome => drumming.peck()
    :waiting(phrase) => accept(phrase, Taps(), time_stamp)
    :answering(phrase, so_far, first_tap_at) => {
      var longer = copy so_far
      if longer.add((time_stamp - first_tap_at).round().to_int_clamped()) {
        accept(phrase, longer, first_tap_at)
      } else {
        // A tap that isn't kept still breaks the silence.
        finish_after_silence(phrase, so_far)
      }
    }
    :listening(_, _) | :paused(_) | :review(_) => {}
  }
}

fn accept(phrase: Phrase, so_far: Taps, first_tap_at: F64) {
  drumming.peck()
  @phase = :answering(phrase, so_far, first_tap_at)
  finish_after_silence(phrase, so_far)
}

action finish_after_silence(phrase: Phrase, so_far: Taps) {
  restart if running

  await sleep(so_far.patience(phrase))
  judged = Answer(phrase, so_far)
  if edit @detour is some(under_way) {
    under_way.echo.hear(judged)
    if Finished.of(under_way.echo) is some(finished) { saved_map.keep(finished) }
  } else if saved_map.record(judged) is some(arrow) {
    @session.push(arrow)
  }

  @phase = :review(judged)
  both = Timeline(judged)
  playback.play([both.pass(:woodpecker), both.pass(:you), both.pass(:together)])
}

// Stops all sound, and throws away an answer that's only partly tapped.
pub fn pause() {
  drum.stop()
  finish_after_silence.stop()
  playback.stop()
  if @phrase_in_play is some(phrase) { @phase = :paused(phrase) }
}

pub fn erase() {
  leave_echo()
  pause()
  saved_map.erase()
  @session = []
  @phase = :welcome
}

// A player who has gone to another window can't hear the phrase out or finish their answer.
task pause_when_away {
  run while @phrase_in_play is not none

  await Window.wait_for(["blur", "visibilitychange"])
  pause()
}

// Erasing the map in another tab removes this one's echo too.
task drop_erased_echo {
  run while @current_echo is some(echo) and not saved_map.chart.arrows.has(echo.arrow)

  leave_echo()
}
