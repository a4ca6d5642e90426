import test_tabs { BrowserTab, css, wait }
import ../player {
  FakeSpeaker, answer_each, answer_with, await_review, expect_result_stays, follow, listen,
  open_page, played_gaps, progress, read_back, score, stored_map, tap_gaps,
}
import ../rules/helpers { arrow_s, crooked, even, shares }
import ../sound/speaker { Speaker }

with test_tabs, Speaker = FakeSpeaker {}

fn done(tab: BrowserTab) -> Text { read_back(tab, ".echo-header p").join("") }
fn ending(tab: BrowserTab) -> Text { read_back(tab, ".ending h2").join("") }

fn follow_s() -> BrowserTab {
  tab = open_page(arrows: [arrow_s])
  expect follow(tab) == [720, 480, 480] and done(tab) == "Echo: 0 of 6 answers done"
  tab
}

test "each answer is drummed back at the woodpecker's speed, until two settle on the march" {
  tab = follow_s()
  answer_with(tab, [330, 255, 255])
  expect score(tab) == "86" and not tab.is_visible("Follow the echo")
  expect listen(tab, "Next phrase") == [660, 510, 510]
  answer_with(tab, [596, 542, 542])
  expect listen(tab, "Next phrase") == [596, 542, 542]
  answer_with(tab, even)
  expect ending(tab) == "The echo settled on the march, 1:1:1"
  expect done(tab) == "Echo: 3 of 6 answers done" and not tab.is_visible("Stop the echo")
  _ = listen(tab, "Back to the session")
  expect done(tab) == "" and progress(tab) == "0 of 10 mapped"
}

test "the journey plays the arrow and then each complete answer, and shows which is sounding" {
  tab = follow_s()
  answer_with(tab, [330, 510])
  expect not tab.is_visible("Hear the journey")
  _ = listen(tab, "Try it again")
  answer_each(tab, [[330, 255, 255], [596, 542, 542], even])
  expect tab.count(css(".playhead")) == 1 and tab.count(css(".journey .sounding")) == 0
  tab.click("Hear the journey")
  wait(500ms)
  for (label, gaps) in [
    ("Heard 46:26:27", [780, 440, 460]),
    ("Tapped 43:29:29", [720, 480, 480]),
    ("Answer 1 39:30:30", [660, 510, 510]),
    ("Answer 2 35:32:32", [596, 542, 542]),
    ("Answer 3 33:33:33", even),
  ] {
    expect played_gaps() == gaps
    expect read_back(tab, ".sounding") == [label] and tab.count(css(".playhead")) == 0
    wait(2580ms)
  }

  expect tab.count(css(".journey li")) == 5 and tab.count(css(".sounding")) == 0
}

test "seven knocks echo the average of two rounds, and another echo starts afresh" {
  tab = open_page(arrows: [arrow_s])
  tab.click("7 knocks")
  expect follow(tab) == [720, 480, 480, 720, 480, 480]
  answer_with(tab, [680, 500, 500, 640, 520, 520])
  expect listen(tab, "Next phrase") == [660, 510, 510, 660, 510, 510]
  tab.click("Pause")
  tab.click("4 knocks")
  expect follow(tab) == [720, 480, 480] and done(tab) == "Echo: 0 of 6 answers done"
  answer_with(tab, [720, 480, 480])
  expect ending(tab) == "" and listen(tab, "Next phrase") == [720, 480, 480]
  answer_with(tab, [720, 480, 480])
  expect ending(tab) == "The echo settled on the aksak, 3:2:2"
}

test "an echo that wanders ends only at its sixth answer" {
  tab = follow_s()
  answer_each(tab, [[600, 540, 540], even, [840, 420, 420], [420, 840, 420], crooked, even])
  expect ending(tab) == "The echo didn’t settle" and done(tab) == "Echo: 6 of 6 answers done"
}

test "a dropped knock doesn't count, and the sixth answer can still settle" {
  tab = follow_s()
  answer_each(tab, [crooked, crooked, crooked, crooked, even])
  _ = listen(tab, "Next phrase")
  answer_with(tab, [560, 1120])
  expect tab.has_text(css(".verdict"), "This one doesn’t count for the echo")
  expect done(tab) == "Echo: 5 of 6 answers done" and listen(tab, "Try it again") == even
  answer_with(tab, even)
  expect ending(tab) == "The echo settled on the march, 1:1:1"
}

test "a doubled tap doesn't count, and can't make the echo fly off" {
  tab = follow_s()
  saved = stored_map(tab)
  answer_with(tab, [1200, 70, 410])
  expect read_back(tab, ".verdict h2") == ["1 knock dropped and 1 extra tap"] and score(tab) == "33"
  expect done(tab) == "Echo: 0 of 6 answers done" and stored_map(tab) == saved
  expect listen(tab, "Try it again") == [720, 480, 480]
}

// It was tapped as 168, 168, 1344.
const corner = Arrow { heard: shares(140, 200), tapped: shares(84, 84), score: 18 }

test "an echo in the map's corner waits for a slow player, and can fly off" {
  tab = open_page(arrows: [corner, Arrow { ..corner, tapped: shares(80, 84) }])
  expect follow(tab) == [168, 168, 1344]
  answer_with(tab, [336, 336, 2688])
  expect score(tab) == "100" and listen(tab, "Next phrase") == [168, 168, 1344]
  answer_with(tab, [160, 168, 1352])
  expect ending(tab) == "The echo flew off the map"
  tab.click("Your map")
  tab.click("Hear answer 2")
  expect not tab.is_visible("Follow the echo")
}

test "each ending is explained, and leads back to the session" {
  (arrow, answers, reason) = each<(Arrow, List<[Int; 3]>, Text)>(
    (arrow_s, [even, even], "Your last two answers were both close to it."),
    (arrow_s, List.filled(6, crooked), "No two answers in a row were close to the same pattern."),
    (
      corner,
      [[160, 168, 1352]],
      "One of your gaps was under a tenth of the three, which is beyond the triangle’s edge.",
    ),
  )
  tab = open_page(arrows: [arrow])
  _ = follow(tab)
  answer_each(tab, answers)
  expect read_back(tab, ".ending p") == [reason] and tab.is_visible("Back to the session")
}

test "a review offers the echo only for an answer that's mapped, and inside the triangle" {
  (gaps, is_offered) =
    each<(List<Int>, Bool)>(([400, 400, 400], true), ([400, 800], false), ([160, 400, 1120], false))
  tab = player.open_page_to_hear(shares(140, 200))
  _ = listen(tab, "Start listening")
  answer_with(tab, gaps)
  expect progress(tab) == "{gaps.size - 2} of 10 mapped"
  expect tab.is_visible("Follow the echo") == is_offered
}

test "a phrase that was paused or missed is drummed again after an echo, or after two" {
  tab = open_page(arrows: [arrow_s])
  tab.click("7 knocks")
  gaps = listen(tab, "Start listening")
  if each(false, true) { answer_with(tab, gaps[..2]) } else { tab.click("Pause") }
  tab.click("4 knocks")
  for _ in 0..each(1, 2) {
    _ = follow(tab)
    answer_each(tab, [even, even])
  }

  expect listen(tab, "Back to the session") == gaps[..3]
}

test "an echo of the tenth answer leaves the session whole, and then leads to the map" {
  tab = open_page()
  tab.set_frame_rate(1)
  for turn in 0..10 {
    _ = listen(tab, if turn == 0 { "Start listening" } else { "Next phrase" })
    answer_with(tab, [600, 300, 300])
  }

  expect listen(tab, "Follow the echo") == [840, 420, 420]
  answer_each(tab, [even, even])
  expect progress(tab) == "10 of 10 mapped"
  tab.click("See your map")
  _ = listen(tab, "Play another session")
  expect progress(tab) == "0 of 10 mapped" and done(tab) == ""
}

test "stopping an echo in the middle of an answer silences it, and judges nothing" {
  tab = follow_s()
  tap_gaps(tab, even)
  tab.click("Stop the echo")
  wait(10s)
  expect tab.is_visible("Start listening") and done(tab) == "" and progress(tab) == "0 of 10 mapped"
}

test "a late press doesn't stop the echo" {
  tab = follow_s()
  tap_gaps(tab, even)
  await_review(tab)
  (button, sheet) = (tab.bounding_box("Stop the echo"), tab.bounding_box(css(".turn")))
  for is_late_tap in [true, false] {
    tab.point_at(css(".turn"), button.x - sheet.x + 10.0, button.y - sheet.y + 10.0)
    tab.pointer_down()
    tab.pointer_up()
    expect tab.is_visible("Stop the echo") == is_late_tap
    wait(700ms)
  }
}

test "someone can tap just where they pressed to start each turn of an echo, and to leave it" {
  set_time_limit(2m)
  tab = open_page()
  tab.resize(each(1280, 390), 800)
  _ = listen(tab, "Start listening")
  for label in ["Follow the echo", "Next phrase", "Back to the session"] {
    answer_with(tab, even)
    expect not tab.overflows_horizontally(css(".sheet"))
    button = tab.bounding_box(label)
    _ = listen(tab, label)
    expect not tab.bounding_boxes(css(".turn button")).any(other => other.overlaps(button))
  }
}

test "in a short window, how the echo ended stays on the screen" {
  set_time_limit(2m)
  (width, height) = each((1366, 657), (375, 553))
  tab = open_page(arrows: [arrow_s])
  tab.resize(width, height)
  _ = follow(tab)
  answer_with(tab, even)
  _ = listen(tab, "Next phrase")
  tap_gaps(tab, even)
  await_review(tab)
  expect ending(tab) == "The echo settled on the march, 1:1:1"
  expect_result_stays(tab, ".ending h2", height)
}
