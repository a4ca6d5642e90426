// A player for the page tests, who can hear what the page plays and tap an answer.
import json
import test_tabs { BrowserTab, becomes_true, css, open_blank_tab, wait }
import ./rules/chart { Arrow }
import ./rules/echo { Echo }
import ./rules/helpers { arrow_s, crooked, echo_of, even, marched }
import ./rules/model { gaps_of, times_of }
import ./rules/phrase { repertoire }
import ./rules/rhythm { Rhythm }
import ./sound/speaker { Speaker }
import ./sound/strokes { Stroke }

pub data FakeSpeaker { lag_ms: Int = 0 }

pub FakeSpeaker is Speaker {
  fn play(self, _strokes: [Stroke]) -> Int { @lag_ms }
  fn hush(self) {}
}

// This is spelled out apart from the page's own, since changing that would lose everyone's map.
pub const storage_key = "woodpecker-map"

pub fn stored_map(tab: BrowserTab) -> Text? { tab.stored(:local, storage_key) }

// An open page takes this for another tab's save.
pub fn store_map(tab: BrowserTab, text: Str) { tab.store(:local, storage_key, text) }

// Opens the page with these already on its map. One with no echoes is saved as it was before there
// were any.
pub fn open_page(arrows: List<Arrow> = [], echoes: List<Echo> = []) -> BrowserTab {
  tab = open_blank_tab()
  if not echoes.is_empty() {
    store_map(tab, json.fill(`{"arrows": ?, "echoes": ?}`, arrows, echoes))
  } else if not arrows.is_empty() {
    store_map(tab, json.fill(`{"arrows": ?}`, arrows))
  }

  tab.visit("/")
  tab.set_frame_rate(10)
  tab
}

// The same, on the map's screen.
pub fn open_map(arrows: List<Arrow>, echoes: List<Echo> = []) -> BrowserTab {
  tab = open_page(arrows: arrows, echoes: echoes)
  tab.click("Your map")
  tab
}

// S and then ten arrows to the march, with eleven echoes of S, so that each table has two pages.
// Only the first echo didn't settle.
pub fn open_long_map() -> BrowserTab {
  (wandered, settled) = (echo_of(arrow_s, List.filled(6, crooked)), echo_of(arrow_s, [even, even]))
  open_map([arrow_s] + List.filled(10, marched), echoes: [wandered] + List.filled(10, settled))
}

// The map has just one empty spot, so that's where the woodpecker has to drum.
pub fn open_page_to_hear(rhythm: Rhythm) -> BrowserTab {
  others = repertoire.filter(heard => heard != rhythm)
  open_page(arrows: others.map(heard => Arrow { heard, tapped: heard, score: 100 }))
}

pub fn last_played() -> List<Stroke> {
  calls = Speaker.play.calls
  calls[calls.size - 1].args.strokes
}

// What was last played, in three forms. The last two count their times from the first stroke.
pub fn played_gaps() -> List<Int> { gaps_of(last_played().map(stroke => stroke.at)) }
pub fn played_times() -> List<Int> { times_of(played_gaps()) }

pub fn played_voices_and_times() -> Text {
  strokes = last_played().sorted_by(stroke => stroke.at)
  strokes.map(stroke => "{stroke.voice.name} {stroke.at - strokes[0].at}").join(", ")
}

// Presses a button that starts a turn, waits for the phrase to end, and returns its gaps.
pub fn listen(tab: BrowserTab, button: Str) -> List<Int> {
  tab.click(button)
  knocks = last_played()
  expect knocks.all(knock => knock.voice == :woodpecker)
  ends_in = Duration.from_ms(knocks[knocks.size - 1].at)
  expect becomes_true(ends_in + 1s, () => tab.is_visible("Your turn"))
  gaps_of(knocks.map(knock => knock.at))
}

pub fn tap_gaps(tab: BrowserTab, gaps: [Int], key: Str = "space") {
  tab.press(key)
  for gap in gaps {
    wait(Duration.from_ms(gap))
    tab.press(key)
  }
}

pub fn await_review(tab: BrowserTab) {
  expect becomes_true(11s, () => tab.count(css(".score")) == 1)
}

pub fn answer_with(tab: BrowserTab, gaps: [Int]) {
  tap_gaps(tab, gaps)
  await_review(tab)
  wait(700ms)
}

pub fn score(tab: BrowserTab) -> Text { tab.texts(css(".score strong")).join("") }
pub fn progress(tab: BrowserTab) -> Text { tab.texts(css(".progress")).join("") }

pub fn arrow_count(tab: BrowserTab) -> Int { tab.count(css(".arrow")) }

// The text of each match, with the spaces taken out of its proportions.
pub fn read_back(tab: BrowserTab, selector: Str) -> List<Text> {
  tab.texts(css(selector)).map(text => text.replace("\u{a0}", " ").replace(" : ", ":"))
}

pub fn number(tab: BrowserTab, selector: Str, attribute: Str) -> F64 {
  tab.attribute(css(selector), attribute)?.to_float() else panic("{selector} has no {attribute}")
}

// Picks an arrow from the map's table, follows its echo, and returns the gaps that are drummed.
pub fn follow(tab: BrowserTab, answer: Int = 1) -> List<Int> {
  tab.click("Your map")
  tab.click("Hear answer {answer}")
  listen(tab, "Follow the echo")
}

// Gives these answers to the echo that's waiting for one, and stops at the last review.
pub fn answer_each(tab: BrowserTab, answers: [[Int; 3]]) {
  for i, gaps in answers {
    if i > 0 { _ = listen(tab, "Next phrase") }
    answer_with(tab, gaps)
  }
}

// Whether there's a match, and all of each is within a window of this height.
pub fn is_on_screen(tab: BrowserTab, selector: Str, height: Int) -> Bool {
  boxes = tab.bounding_boxes(css(selector))

  // A page scrolls by whole pixels.
  not boxes.is_empty()
    and boxes.all(box => box.y.round() >= 0.0 and (box.y + box.height).round() <= F64(height))
}

// Watches a review that has just appeared for five seconds, in which its result mustn't move.
pub fn expect_result_stays(tab: BrowserTab, selector: Str, height: Int) {
  expect is_on_screen(tab, selector, height)
  first = tab.bounding_boxes(css(selector))
  for _ in 0..10 {
    wait(500ms)
    expect tab.bounding_boxes(css(selector)) == first
  }
}
