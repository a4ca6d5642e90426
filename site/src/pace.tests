// Usual and Slow, as they affect every part of the page.
import json
import test_tabs { BrowserTab, css, wait }
import ./player {
  FakeSpeaker, answer_with, await_review, follow, last_played, listen, open_page, open_page_to_hear,
  played_gaps, progress, read_back, score, storage_key, stored_map, tap_gaps,
}
import ./rules/chart { Arrow, Chart }
import ./rules/helpers { arrow_s, even, shares }
import ./rules/phrase { Pace, repertoire, room_around }
import ./sound/speaker { Speaker }

with test_tabs, Speaker = FakeSpeaker {}

const slow_p: List<Int> = [1280, 1040, 1040]
const slow_even: List<Int> = [1120, 1120, 1120]

fn chosen(tab: BrowserTab) -> List<Text> { tab.texts(css(`.choices [aria-pressed="true"]`)) }

fn played_by(tab: BrowserTab, button: Str) -> List<Int> {
  tab.click(button)
  played_gaps()
}

// The woodpecker's next phrase is P, which is 640, 520, 520 on Usual.
fn open_on_slow() -> BrowserTab {
  tab = open_page_to_hear(shares(320, 260))
  tab.click("Slow")
  tab
}

fn review_slow_p() -> BrowserTab {
  tab = open_on_slow()
  expect listen(tab, "Start listening") == slow_p
  answer_with(tab, slow_even)
  tab
}

test "on Slow the bird and the beads keep time, and the turn comes only after the last knock" {
  tab = open_on_slow()
  tab.set_frame_rate(50)
  expect played_by(tab, "Start listening") == slow_p and not tab.is_visible("Slow")
  wait(50ms)
  for done, gap in [800, 1280, 1040, 1040] {
    wait(Duration.from_ms(gap - 100))
    expect tab.name_of(css(".beads")) == "{done} of 4" and tab.count(css(".impact")) == 0
    wait(100ms)
    expect tab.name_of(css(".beads")) == "{done + 1} of 4"
    expect tab.count(css(".woodpecker .impact")) == 1 and tab.is_visible("Listen…")
  }

  wait(250ms)
  expect tab.is_visible("Your turn")
}

test "a slow phrase's review has its milliseconds and speed, and the answer is mapped" {
  tab = review_slow_p()
  expect read_back(tab, ".length")
    == ["1280 ms", "1040 ms", "1040 ms", "1120 ms", "1120 ms", "1120 ms"]
  expect score(tab) == "81" and tab.is_visible("Tidied toward the march, 1:1:1")
  expect tab.is_visible("You kept the woodpecker’s speed.") and progress(tab) == "1 of 10 mapped"
}

test "choosing Usual leaves that review and the saved map as they were, until the next phrase" {
  tab = review_slow_p()
  review = ".verdicts, figure, .replays, .progress"
  (before, saved) = (read_back(tab, review), stored_map(tab))
  tab.click("Usual")
  expect chosen(tab) == ["4 knocks", "Usual"] and read_back(tab, review) == before
  expect stored_map(tab) == saved
  expect tab.stored_keys(:local) == [storage_key]

  // The playback that began by itself goes on.
  wait(4s)
  expect read_back(tab, ".sounding") == ["You"] and played_gaps() == slow_even
  expect played_by(tab, "Woodpecker") == slow_p
  expect played_by(tab, "You") == slow_even and played_by(tab, "Pattern") == slow_even
  tab.click("Together")
  expect last_played().map(stroke => stroke.at - 300).sorted()
    == [0, 0, 1120, 1280, 2240, 2320, 3360, 3360]
  expect listen(tab, "Next phrase").sum() == 1680
}

test "a usual phrase's review stays as it was on Slow, even after a slow echo is stopped" {
  tab = open_page_to_hear(shares(320, 260))
  _ = listen(tab, "Start listening")
  answer_with(tab, even)
  before = read_back(tab, ".verdicts, figure")
  tab.click("Slow")
  expect listen(tab, "Follow the echo") == slow_even
  tab.click("Stop the echo")
  wait(700ms)
  expect read_back(tab, ".verdicts, figure") == before
  expect played_by(tab, "Woodpecker") == [640, 520, 520] and played_by(tab, "Pattern") == even
}

test "the map lists and plays a slow answer as any other, even with Slow chosen" {
  tab = review_slow_p()
  tab.click("Your map")
  expect read_back(tab, "tbody tr")[0].contains(" 38:31:31 33:33:33 ")
  expect played_by(tab, css("tbody tr:first-child button")) == [640, 520, 520]
  wait(3s)
  expect played_gaps() == even
  expect played_by(tab, css(".favorites li:first-child button")) == even[..] + even
}

test "a paused phrase carries on as chosen, and a reload goes back to Usual" {
  tab = open_page_to_hear(shares(320, 260))
  expect chosen(tab) == ["4 knocks", "Usual"] and listen(tab, "Start listening") == [640, 520, 520]
  tab.click("Pause")
  tab.click("Slow")
  tab.click("7 knocks")
  expect chosen(tab) == ["7 knocks", "Slow"] and listen(tab, "Carry on") == slow_p + slow_p
  expect listen(tab, "Hear it again") == slow_p + slow_p
  answer_with(tab, slow_p + slow_p)
  expect score(tab) == "100"
  tab.reload()
  expect chosen(tab) == ["4 knocks", "Usual"] and listen(tab, "Start listening").sum() == 1680
}

test "a missed phrase is drummed again as chosen" {
  tab = open_on_slow()
  answer_with(tab, listen(tab, "Start listening")[..2])
  tab.click("Usual")
  expect listen(tab, "Try it again") == [640, 520, 520]
  answer_with(tab, [640, 520])
  tab.click("Slow")
  expect listen(tab, "Try it again") == slow_p
}

test "an echo is drummed as chosen at each turn, and its journey keeps the usual speed" {
  tab = open_page(arrows: [arrow_s])
  tab.click("Slow")
  expect follow(tab) == [1440, 960, 960]
  answer_with(tab, [1320, 1020, 1020])
  expect score(tab) == "86"
  tab.click("Usual")
  expect listen(tab, "Next phrase") == [660, 510, 510]
  answer_with(tab, even)
  tab.click("Slow")
  expect listen(tab, "Next phrase") == slow_even
  answer_with(tab, slow_even)
  expect tab.is_visible("The echo settled on the march, 1:1:1")
  expect tab.has_text(css(".echo-header"), "3 of 6 answers done")
  tab.click("Hear the journey")
  wait(500ms)
  for gaps in [
    [780, 440, 460],
    [720, 480, 480],
    [660, 510, 510],
    [560, 560, 560],
    [560, 560, 560],
  ] {
    expect played_gaps() == gaps
    wait(2580ms)
  }
}

test "a slow phrase waits for a player at half of its speed" {
  tab = open_page_to_hear(shares(140, 200))
  tab.click("Slow")
  expect listen(tab, "Start listening") == [560, 800, 2000]
  tap_gaps(tab, [1120, 1600, 4000])
  await_review(tab)
  expect score(tab) == "100" and tab.has_text(css("figcaption"), "You played at 50% of its speed")
}

// How a turn ends. Each is followed by two choices, of which only the second should count.
type Reply = pause | miss | repeat
type Turns = List<(Reply, [Pace; 2])> where it.size <= 4

test "whatever is chosen between turns, the same rhythms come and the same arrows are saved" (
  turns: Turns,
) {
  set_time_limit(2m)
  tab = open_page(arrows: [arrow_s])
  tab.set_frame_rate(1)
  var drummed = listen(tab, "Start listening")
  var rhythm = shares(drummed[0] / 2, drummed[1] / 2), arrows: List<Arrow> = [arrow_s]
  for (reply, paces) in turns {
    match reply {
      :pause => tab.click("Pause")
      :miss => answer_with(tab, drummed[..2])
      :repeat => {
        answer_with(tab, drummed)
        arrows.push(Arrow { heard: rhythm, tapped: rhythm, score: 100 })
      }
    }

    (review, saved) = (tab.texts(css(".verdicts, figure")), stored_map(tab))
    for pace in paces { tab.click(pace.label) }
    expect tab.texts(css(".verdicts, figure")) == review
    expect stored_map(tab) == saved
    expect json.decode<Chart>(saved else "").arrows == arrows

    drummed = listen(tab, css("button.primary"))
    ms_per_part = if paces[1] == :slow { 4 } else { 2 }
    if reply == :repeat {
      rhythm = shares(drummed[0] / ms_per_part, drummed[1] / ms_per_part)
      starts = arrows.map(arrow => arrow.heard)
      expect repertoire.map(other => room_around(other, starts)).max()
        == room_around(rhythm, starts)
    }

    expect drummed == rhythm.shares().map(share => share * ms_per_part)
  }
}

test "both choices fit on a phone's card, and choosing isn't a tap" {
  tab = open_page()
  tab.resize(each(390, 340), 800)
  tab.click("Slow")
  expect chosen(tab) == ["4 knocks", "Slow"] and Speaker.play.calls.is_empty()
  (card, groups) = (tab.bounding_box(css(".turn")), tab.bounding_boxes(css(".segmented")))
  expect groups.size == 2 and groups[0].y == groups[1].y
  expect groups.all(box => card.x <= box.x and box.x + box.width <= card.x + card.width)
  expect not tab.overflows_horizontally(css("html, .sheet"))
}
