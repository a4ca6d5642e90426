// Which keys and presses are taps.
import ./game
import ./screens

pub fn is_shortcut(event: KeyEvent) -> Bool { event.ctrl or event.alt or event.meta }

// Any key is a tap, apart from those that someone needs for getting around the browser.
fn is_tap(event: KeyEvent) -> Bool {
  is_function_key = event.key.strip_prefix("F")?.to_int() is not none
  not (is_function_key or is_shortcut(event) or event.key is "Tab" | "Shift" | "Escape")
}

pub fn press_key(event: KeyEvent) {
  if event.key == "Escape" { game.pause() }
  if not is_tap(event) { return }
  if game.phase is :welcome and event.key == "Enter" { return screens.start_turn() }

  // Outside a turn, the arrows and their like go on scrolling the page.
  if game.phrase_in_play is not none or event.key == " " { event.prevent_default() }
  if not event.repeat { game.tap(event.time_stamp) }
}

pub fn press_pointer(event: PointerEvent) {
  if event.button == 0 { game.tap(event.time_stamp) }
}

// Buttons among the trees go in here, so that pressing one isn't a tap too.
pub view Controls(children: view(), ...div) {
  <div
    ...
    on.pointerdown={event.stop_propagation()}
    on.keydown={
      if event.key is " " | "Enter" { event.stop_propagation() }

      // A last tap may still be held when the review's button takes the focus. Its repeats would
      // push that button down, and letting go would press it. Stet already drops Enter's repeats.
      if event.key == " " and event.repeat { event.prevent_default() }
    }
  >
    children()
  </div>
}
