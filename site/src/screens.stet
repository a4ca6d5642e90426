// Which of the two screens is showing.
import ./game
import ./rules/chart { Arrow }

pub table Screen | label: Str {
  woods          | "The woods"
  map            | "Your map"
}

pub var screen = Screen.woods

pub fn show(next: Screen) {
  game.pause()
  @screen = next
}

// The focus leaves the button that was pressed, or a tap on the space bar would press it again.
pub fn start_turn() {
  @screen = :woods
  game.carry_on()
  Window.focus("turn")
}

pub fn start_echo(arrow: Arrow) {
  @screen = :woods
  game.follow_echo(arrow)
  Window.focus("turn")
}

pub fn leave_review() {
  if game.has_unfinished_echo or not game.is_session_over { return start_turn() }
  show(:map)
  Window.focus("atlas")
}
