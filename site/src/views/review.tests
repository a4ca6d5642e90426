import test_tabs { BrowserTab, css, wait }
import ../player {
  FakeSpeaker, answer_with, await_review, expect_result_stays, listen, number, open_page,
  open_page_to_hear, played_voices_and_times, read_back, score, stored_map, tap_gaps,
}
import ../rules/helpers { crooked, even, marched, shares }
import ../sound/speaker { Speaker }

with test_tabs, Speaker = FakeSpeaker {}

fn known_turn() -> BrowserTab {
  tab = open_page_to_hear(shares(180, 240))
  expect listen(tab, "Start listening") == [360, 480, 840]
  tab
}

// The drawing's clock runs from 20 to 520.
fn dots(tab: BrowserTab, lane: Str) -> List<F64> {
  selector = ".lane.{lane} circle"
  List.filled_by(
    tab.count(css(selector)),
    i => number(tab, "{selector}:nth-of-type({i + 1})", "cx"),
  )
}

test "a tidied answer is named, and drawn at the woodpecker's speed" {
  tab = known_turn()
  answer_with(tab, [300, 300, 600])
  expect read_back(tab, ".verdict") == [
    "86 rhythm score Tidied toward the gallop, 1:1:2 You heard 21:29:50 and tapped 25:25:50, in percent.",
  ]
  expect tab.has_text(css("figcaption"), "You played at 140% of its speed")
  expect read_back(tab, ".lane.woodpecker .length") == ["360 ms", "480 ms", "840 ms"]
  expect read_back(tab, ".lane.you .length") == ["420 ms", "420 ms", "840 ms"]
  expect dots(tab, "woodpecker") == [20.0, 127.1, 270.0, 520.0]
  expect dots(tab, "you") == [20.0, 145.0, 270.0, 520.0]
  expect tab.count(css(`.match[x1="127.1"][x2="145"]`)) == 1 and tab.count(css(".match")) == 4
  expect tab.count(css(`.tidy[x1="145"]`)) == 1 and tab.count(css(".unmatched")) == 0
}

test "an even answer is still reviewed as tidied toward the march" {
  tab = open_page_to_hear(marched.heard)
  expect listen(tab, "Start listening") == crooked
  answer_with(tab, even)
  expect read_back(tab, ".verdict h2") == ["Tidied toward the march, 1:1:1"]
}

test "an even answer is reviewed in percent, like any other" {
  tab = open_page_to_hear(shares(320, 260))
  expect listen(tab, "Start listening") == [640, 520, 520]
  answer_with(tab, [400, 400, 400])
  expect read_back(tab, ".verdict h2 + p")
    == ["You heard 38:31:31 and tapped 33:33:33, in percent."]
}

test "the two play in turn and then together, each from its own tree" {
  tab = known_turn()
  tap_gaps(tab, [300, 300, 600])
  await_review(tab)
  wait(500ms)
  expect played_voices_and_times()
    == "woodpecker 0, woodpecker 360, woodpecker 840, woodpecker 1680"
  expect tab.count(css(".woodpecker .impact")) == 1 and tab.count(css(".you .impact")) == 0
  wait(2580ms)
  expect played_voices_and_times() == "you 0, you 420, you 840, you 1680"
  expect tab.count(css(".woodpecker .impact")) == 0 and tab.count(css(".you .impact")) == 1
  wait(2580ms)
  expect played_voices_and_times().starts_with("woodpecker 0, you 0, woodpecker 360, you 420,")
  expect read_back(tab, ".sounding") == ["Together"] and tab.count(css(".playhead")) == 1
  before = number(tab, ".playhead", "x1")
  wait(500ms)
  expect (number(tab, ".playhead", "x1") - before).is_near(500.0 * 500.0 / 1680.0, 1.0)
  wait(3s)
  expect tab.count(css(".sounding, .playhead")) == 0
}

test "a button plays the exact pattern, in place of whatever was playing" {
  tab = known_turn()
  answer_with(tab, [410, 430, 840])
  tab.click("Pattern")
  wait(10s)
  expect played_voices_and_times() == "pattern 0, pattern 420, pattern 840, pattern 1680"
}

test "a dropped knock is drawn hollow" {
  tab = known_turn()
  answer_with(tab, [360, 1320])
  expect read_back(tab, ".verdict h2") == ["1 knock dropped"]
  expect number(tab, ".lane.woodpecker .unmatched", "cx") == 270.0
  expect tab.count(css(`.match[x1="520"][x2="520"]`)) == 1 and not tab.is_visible("Pattern")
}

test "a lone tap leaves three knocks hollow, and has no speed or pattern" {
  tab = open_page_to_hear(marched.heard)
  expect listen(tab, "Start listening") == crooked
  answer_with(tab, [])
  expect read_back(tab, ".verdict h2") == ["3 knocks dropped"] and score(tab) == "0"
  expect tab.count(css(".unmatched")) == 3 and tab.count(css("figcaption")) == 0
  expect not tab.is_visible("Pattern") and tab.is_visible("Try it again")
}

test "the drawing labels each gap that has room, and explains its hollow dots or its dashes" {
  (gaps, labels, key) = each<([Int; 3], List<Text>, Text)>(
    ([1160, 70, 450], ["1160 ms", "450 ms"], "Hollow dots found no match"),
    (even, ["560 ms", "560 ms", "560 ms"], "Dashes mark an exact 1:1:1"),
  )
  tab = open_page_to_hear(marched.heard)
  expect listen(tab, "Start listening") == crooked
  answer_with(tab, gaps)
  expect read_back(tab, ".lane.you .length") == labels and read_back(tab, ".key") == [key]
}

test "a dropped knock and a doubled tap are drawn hollow, and add no arrow" {
  tab = open_page_to_hear(shares(320, 260))
  saved = stored_map(tab)
  tab.click("7 knocks")
  drummed = listen(tab, "Start listening")
  answer_with(tab, [1160, 70, 450, 640, 520, 520])
  expect read_back(tab, ".verdict h2") == ["1 knock dropped and 1 extra tap"] and score(tab) == "67"
  expect number(tab, ".lane.woodpecker .unmatched", "cx") == dots(tab, "woodpecker")[1]
  expect number(tab, ".lane.you .unmatched", "cx") == dots(tab, "you")[2]
  expect stored_map(tab) == saved and listen(tab, "Try it again") == drummed
}

test "an extra tap before the phrase moves the knocks along" {
  tab = known_turn()
  answer_with(tab, [820, 360, 480, 840])
  expect score(tab) == "67" and number(tab, ".lane.you .unmatched", "cx") == 20.0
  expect dots(tab, "woodpecker") == [184.0, 256.0, 352.0, 520.0]
  for x in [184, 256, 352, 520] { expect tab.count(css(".match[x1='{x}'][x2='{x}']")) == 1 }
}

test "going on to the next phrase ends the playback" {
  tab = known_turn()
  answer_with(tab, [300, 300, 600])
  _ = listen(tab, "Next phrase")
  calls = Speaker.play.calls.size
  wait(10s)
  expect Speaker.play.calls.size == calls and played_voices_and_times().starts_with("woodpecker")
}

test "on a sideways phone each score and verdict stays on the screen, and Enter goes on" {
  set_time_limit(2m)
  tab = open_page()
  tab.resize(844, 390)
  for button in ["Start listening", "Next phrase"] {
    tab.scroll_by(css(".turn"), 0.0, 1000.0)
    _ = listen(tab, button)
    tap_gaps(tab, even)
    await_review(tab)
    expect_result_stays(tab, ".score, .verdict h2", 390)
  }

  tab.press("enter")
  expect tab.is_visible("Listen…")
}

type Arrival = answer | slip | end_an_echo | stop_an_echo | leave_the_map

test "however a review is reached, its result is shown, and only the player scrolls it away" {
  set_time_limit(2m)
  (width, height) = each((667, 331), (375, 553))
  tab = open_page()
  tab.resize(width, height)
  tab.set_frame_rate(2)
  _ = listen(tab, "Start listening")
  arrival = each(Arrival.all)
  if arrival is :end_an_echo | :stop_an_echo | :leave_the_map { answer_with(tab, even) }
  if arrival is :end_an_echo | :stop_an_echo { _ = listen(tab, "Follow the echo") }
  if arrival == :end_an_echo {
    answer_with(tab, even)
    _ = listen(tab, "Next phrase")
  }

  tab.scroll_by(css("main"), 0.0, 1000.0)
  match arrival {
    :answer | :end_an_echo => tap_gaps(tab, even)
    :slip => tap_gaps(tab, even[..2])
    :stop_an_echo => tab.click("Stop the echo")
    :leave_the_map => {
      tab.click("Your map")
      tab.click("The woods")
    }
  }

  await_review(tab)
  result = if arrival == :end_an_echo { ".ending" } else { ".verdict" }
  expect_result_stays(tab, result, height)
  expect tab.is_focused(css("button.primary"))
}

test "a review stays where the player scrolls it, even before its button takes the focus" {
  tab = open_page()
  tab.resize(667, 331)
  tap_gaps(tab, listen(tab, "Start listening"))
  await_review(tab)
  before = tab.bounding_box(css(".verdict"))
  tab.scroll_by(css(".verdict"), 0.0, 20.0)
  wait(5s)
  expect tab.bounding_box(css(".verdict")).y == before.y - 20.0
}
