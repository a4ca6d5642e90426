// These use the real speaker and real layout, so they run in Chromium.
import test_tabs { css, open_tab, wait }
import ./player { answer_with, open_page, tap_gaps }

with test_tabs

test "the page opens on two birds in neighboring trees" {
  tab = open_tab("/")
  expect tab.name_of(css(".tree.woodpecker")) == "The woodpecker, on the left tree"
  expect tab.name_of(css(".tree.you")) == "Your bird, on the right tree"
}

test "a key makes your bird peck, through the browser's real audio" {
  tab = open_tab("/")
  tab.press("j")
  expect tab.count(css(".you .impact")) == 1 and tab.count(css(".woodpecker .impact")) == 0
  wait(1s)
  expect tab.count(css(".impact")) == 0
}

// A fake speaker can't be called while its tab unloads, so this needs the real one.
test "a reload throws away an answer that hasn't been judged" {
  is_judged = each(false, true)
  tab = open_page()
  tab.click("Start listening")
  wait(3500ms)
  tap_gaps(tab, [400, 400, 400])
  wait(if is_judged { 3s } else { 500ms })
  tab.reload()
  wait(3s)
  tab.click("Your map")
  expect tab.count(css(".arrow")) == if is_judged { 1 } else { 0 }
}

test "someone can tap with the pointer just where they pressed to start the turn" {
  set_time_limit(2m)
  tab = open_page()
  (width, height) = each((1280, 800), (390, 800))
  tab.resize(width, height)
  for _ in 0..2 {
    button = tab.bounding_box(css("button.primary"))
    tab.click(css("button.primary"))
    wait(3500ms)
    expect tab.is_visible("Your turn")
    expect not tab.bounding_boxes(css(".turn button")).any(other => other.overlaps(button))
    answer_with(tab, [400, 400, 400])
  }
}

test "every screen fits a narrow phone" {
  set_time_limit(2m)
  tab = open_page()
  tab.resize(340, 700)
  for button in ["Start listening", "Your map"] {
    expect not tab.overflows_horizontally(css(".sheet"))
    tab.click(button)
    wait(3500ms)
    expect not tab.overflows_horizontally(css(".sheet"))
    if tab.is_visible("Your turn") { answer_with(tab, [400, 400, 400]) }
  }

  expect tab.count(css(".arrow")) == 1 and not tab.overflows_horizontally(css("html"))
}

test "the page survives random use" {
  set_time_limit(2m)
  open_page().run_random_steps(60)
}
