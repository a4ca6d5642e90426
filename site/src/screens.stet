// Which of the two screens is showing, and where the buttons that leave a card lead.
import ./game
import ./rules/answer { Answer }
import ./rules/chart { Arrow }

pub table Screen | label: Str {
  woods          | "The woods"
  map            | "Your map"
}

pub var screen = Screen.woods

pub fn show(next: Screen) {
  game.pause()
  @screen = next
}

// The focus leaves the button that was pressed, or a tap on the space bar would press it again.
pub fn start_turn() {
  @screen = :woods
  game.carry_on()
  Window.focus("turn")
}

pub fn start_echo(arrow: Arrow) {
  @screen = :woods
  game.follow_echo(arrow)
  Window.focus("turn")
}

// What follows a review. Its main button has this label, and `leave_review` does what that says.
pub table Sequel | label: Str {
  same_phrase    | "Try it again"
  next_phrase    | "Next phrase"
  session        | "Back to the session"
  map            | "See your map"
}

pub fn sequel_to(answer: Answer) -> Sequel {
  if answer.tapped is none { return :same_phrase }
  if game.has_unfinished_echo { return :next_phrase }
  if game.is_session_over { return :map }
  if game.ended_echo is not none { :session } else { :next_phrase }
}

pub fn leave_review(sequel: Sequel) {
  if sequel != :map { return start_turn() }
  show(:map)
  Window.focus("atlas")
}
