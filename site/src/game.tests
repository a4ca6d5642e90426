import test_tabs { css, wait }
import ./player {
  FakeSpeaker, answer_with, await_review, last_played, listen, open_page, open_page_to_hear,
  progress, score, tap_gaps,
}
import ./rules/helpers { shares }
import ./sound/speaker { Speaker }

with test_tabs, Speaker = FakeSpeaker {}

test "a true copy scores 100 at double, equal or half speed, and a new phrase follows" {
  tab = open_page()
  gaps = listen(tab, "Start listening")
  halves = each(1, 2, 4)
  answer_with(tab, gaps.map(gap => gap * halves / 2))
  expect score(tab) == "100" and progress(tab) == "1 of 10 mapped"
  expect tab.count(css(".notches .done")) == 1
  expect listen(tab, "Next phrase") != gaps
}

test "on the welcome the space bar is a tap and Enter starts, whatever was pressed before" {
  tab = open_page()
  for target in each<List<Text>>(
    [],
    ["7 knocks"],
    ["Slow"],
    [css(".steps")],
    ["Your map", "The woods"],
  ) {
    tab.click(target)
  }

  wait(1s)
  expect tab.has_text(css(".hint"), "try a tap now with the space bar")
  tab.press("space")
  expect tab.count(css(".you .impact")) == 1 and tab.has_text(css(".hint"), "Enter starts the game")
  tab.press("enter")
  expect tab.is_visible("Listen…")
}

test "a dropped or an extra tap isn't mapped, and the same phrase comes again" {
  tab = open_page()
  gaps = listen(tab, "Start listening")
  answer_with(tab, gaps[..2])
  expect score(tab) == "50" and progress(tab) == "0 of 10 mapped"
  expect listen(tab, "Try it again") == gaps
  answer_with(tab, gaps + [500])
  expect score(tab) == "67" and progress(tab) == "0 of 10 mapped"
}

test "an answer with an extra tap is heard to its end, and scores the same when it's slower" {
  tab = open_page_to_hear(shares(140, 200))
  expect listen(tab, "Start listening") == [280, 400, 1000]
  tenths = each(10, 14, 20)
  answer_with(tab, [280, 70, 330, 1000].map(gap => gap * tenths / 10))
  expect score(tab) == "67" and progress(tab) == "0 of 10 mapped"
}

test "seven knocks are the three gaps twice over" {
  tab = open_page()
  tab.click("7 knocks")
  gaps = listen(tab, "Start listening")
  expect gaps.size == 6 and gaps[..3] == gaps[3..]
  answer_with(tab, gaps)
  expect score(tab) == "100" and progress(tab) == "1 of 10 mapped"
}

test "someone who plays a familiar pattern in place of the phrase reaches the map" {
  (choice, gaps, headline) = each<(Text, List<Int>, Text)>(
    ("7 knocks", [500, 500, 500, 500, 500, 500], "Tidied toward the march, 1:1:1"),
    ("4 knocks", [800, 400, 400], "Tidied toward the gallop, 2:1:1"),
  )
  tab = open_page_to_hear(shares(140, 200))
  tab.click(choice)
  _ = listen(tab, "Start listening")
  answer_with(tab, gaps)
  expect tab.texts(css(".verdict h2")) == [headline] and progress(tab) == "1 of 10 mapped"
}

test "the beads count the knocks, and tapping along with them isn't an answer" {
  tab = open_page()
  tab.click("Start listening")
  wait(1s)
  expect tab.name_of(css(".beads")) == "1 of 4" and tab.count(css(".woodpecker .impact")) == 1
  tap_gaps(tab, [800, 800])
  wait(1m)
  expect tab.is_visible("Your turn") and tab.name_of(css(".beads")) == "0 of 4"
}

test "any key is a tap, but not a held key, a shortcut or a second finger" {
  tab = open_page()
  _ = listen(tab, "Start listening")
  for key in ["f", "enter", "left", "shift+j", "7"] {
    tab.press(key)
    tab.press("k")
    wait(200ms)
  }

  tab.key_down("d")
  wait(200ms)
  tab.key_repeat("d")
  tab.press("ctrl+c")
  tab.press("f2")
  tab.press("tab")
  expect tab.name_of(css(".beads")) == "6 of 4" and tab.count(css(".beads .extra")) == 2
}

test "keys that are left to the browser aren't taps, and nor is a right click" {
  tab = open_page()
  _ = listen(tab, "Start listening")
  for key in ["alt+j", "meta+j", "ctrl+j", "shift", "f2"] { tab.press(key) }
  tab.right_click(css(".beads"))
  expect tab.name_of(css(".beads")) == "0 of 4"
  tab.press("j")
  expect tab.name_of(css(".beads")) == "1 of 4"
}

test "the arrow keys don't scroll the page during a turn, but do after it" {
  tab = open_page()
  tab.resize(800, 300)
  _ = listen(tab, "Start listening")
  for is_in_turn in [true, false] {
    top = tab.bounding_box(css("h1")).y
    tab.press(if top < 0.0 { "up" } else { "down" })
    wait(500ms)
    expect (tab.bounding_box(css("h1")).y == top) == is_in_turn
    tab.press("escape")
  }
}

test "a long phrase waits for a player who hesitates after four taps" {
  tab = open_page()
  tab.click("7 knocks")
  _ = listen(tab, "Start listening")
  tap_gaps(tab, [400, 400, 400, 2900, 400, 400])
  expect tab.name_of(css(".beads")) == "7 of 7"
}

test "an empty map doesn't always begin with the same phrase" {
  firsts = List.filled_by(3, _ => listen(open_page(), "Start listening"))
  expect Set.of(firsts).size > 1
}

test "pressing on the screen is a tap" {
  tab = open_page()
  gaps = listen(tab, "Start listening")
  for gap in gaps + [0] {
    tab.click(css(".beads"))
    wait(Duration.from_ms(gap))
  }

  await_review(tab)
  expect score(tab) == "100"
}

test "an interrupted answer is thrown away, and the phrase is drummed again" {
  tab = open_page()
  gaps = listen(tab, "Start listening")
  tap_gaps(tab, gaps[..2])
  wait(300ms)
  match each("escape", "button", "hide") {
    "escape" => tab.press("escape")
    "button" => tab.click("Pause")
    else => tab.hide()
  }

  wait(20s)
  tab.show()
  expect tab.is_visible("Paused") and progress(tab) == "0 of 10 mapped"
  expect listen(tab, "Carry on") == gaps
}

test "pausing in the middle of a phrase silences it" {
  tab = open_page()
  tab.click("Start listening")
  wait(900ms)
  hushes = Speaker.hush.calls.size
  tab.press("escape")
  expect Speaker.hush.calls.size == hushes + 1

  // The bird stops too, or one of its later knocks would be showing a ripple by now.
  wait(1700ms)
  expect tab.count(css(".impact")) == 0
  wait(5s)
  expect tab.is_visible("Paused")
}

test "hearing it again starts the answer afresh, and the space bar still taps" {
  tab = open_page()
  gaps = listen(tab, "Start listening")
  tap_gaps(tab, [300])
  expect listen(tab, "Hear it again") == gaps
  answer_with(tab, gaps)
  expect score(tab) == "100"
}

test "a late tap doesn't skip the review, but the space bar goes on after a moment" {
  tab = open_page()
  tap_gaps(tab, listen(tab, "Start listening"))
  await_review(tab)
  tab.press("space")
  wait(700ms)
  expect score(tab) == "100"
  tab.press("space")
  expect tab.is_visible("Listen…")
}

test "drumming on past twenty taps doesn't skip the review" {
  tab = open_page()
  _ = listen(tab, "Start listening")
  answer_with(tab, List.filled(31, 300))
  expect tab.texts(css(".verdict h2")) == ["16 extra taps"]
}

test "only a silence ends an answer, whether or not its taps are kept" (gaps: [u8; 30]) {
  tab = open_page()
  tab.set_frame_rate(1)
  _ = listen(tab, "Start listening")
  tap_gaps(tab, gaps.map(gap => 5 * Int(gap)), key: "j")
  wait(1280ms)
  expect tab.is_visible("Your turn")
  wait(9s)
  expect tab.count(css(".score")) == 1
}

test "a late press on the screen doesn't skip the review, even where its button has appeared" {
  tab = open_page()
  tap_gaps(tab, listen(tab, "Start listening"))
  await_review(tab)
  (button, sheet) = (tab.bounding_box(css("button.primary")), tab.bounding_box(css(".turn")))
  for is_late_tap in [true, false] {
    tab.point_at(css(".turn"), button.x - sheet.x + 20.0, button.y - sheet.y + 20.0)
    tab.pointer_down()
    tab.pointer_up()
    expect tab.is_visible("Listen…") == not is_late_tap
    wait(700ms)
  }
}

test "slow headphones delay the player's turn" with Speaker = FakeSpeaker { lag_ms: 400 } {
  tab = open_page()
  tab.click("Start listening")
  wait(3100ms)
  expect tab.is_visible("Listen…")
  wait(50ms)
  expect tab.is_visible("Your turn")
}

test "an answer that's abandoned for a second hearing is never judged" {
  tab = open_page()
  tap_gaps(tab, listen(tab, "Start listening"))
  _ = listen(tab, "Hear it again")
  wait(10s)
  expect tab.is_visible("Your turn") and progress(tab) == "0 of 10 mapped"
}

test "pressing a button isn't a tap" {
  tab = open_page()
  _ = listen(tab, "Start listening")
  tab.click("Pause")
  expect last_played()[0].voice == :woodpecker
}

test "someone who misses a long phrase can try it short" {
  tab = open_page()
  tab.click("7 knocks")
  gaps = listen(tab, "Start listening")
  answer_with(tab, gaps[..4])
  tab.click("4 knocks")
  expect listen(tab, "Try it again") == gaps[..3]
}

test "holding the last tap down doesn't skip the review, but holding a fresh press goes on" {
  key = each("enter", "space")
  tab = open_page()
  tap_gaps(tab, listen(tab, "Start listening")[..2])
  wait(400ms)
  tab.key_down(key)
  await_review(tab)
  wait(1s)
  tab.key_repeat(key)
  tab.key_up(key)
  expect tab.is_focused("Next phrase")

  tab.key_down(key)
  tab.key_repeat(key)
  tab.key_up(key)
  expect tab.is_visible("Listen…")
}

test "play goes on when the browser has no room to save" {
  tab = open_page()
  tab.set_storage_full(true)
  gaps = listen(tab, "Start listening")
  answer_with(tab, gaps)
  expect score(tab) == "100" and progress(tab) == "1 of 10 mapped"
  expect listen(tab, "Next phrase") != gaps
}
