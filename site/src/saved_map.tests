import json
import test_tabs { BrowserTab, css, wait }
import ./player {
  FakeSpeaker, answer_each, answer_with, arrow_count, follow, listen, open_page, progress,
  read_back, storage_key, store_map, stored_map, tap_gaps,
}
import ./rules/helpers { arrow_s, echo_of, even, five_arrows, shares }
import ./rules/model { is_plainly_doubled, plain_ending, times_of }
import ./rules/phrase { repertoire, room_around }
import ./sound/speaker { Speaker }

with test_tabs, Speaker = FakeSpeaker {}

type Step =
  | true_copy
  | march
  | drop_a_knock
  | add_a_tap
  | pause_before_it_is_judged
  | reload
  | think_of_erasing
  | erase

type Steps = List<Step> where it.size <= 6

fn set_aside_map(tab: BrowserTab) -> Text? { tab.stored(:local, "{storage_key}.unread") }

fn stored_arrows(tab: BrowserTab) -> List<Arrow> {
  text = stored_map(tab) else return []
  json.decode<Chart>(text).arrows
}

// Each step begins and ends on the map's screen.
fn take_step(tab: BrowserTab, step: Step, edit model: List<Arrow>) {
  if step == :reload {
    tab.reload()
    return tab.click("Your map")
  }

  if step is :think_of_erasing | :erase {
    if model.is_empty() { return }
    tab.click("Erase the map")
    tab.click(if step == :erase { "Erase" } else { "Cancel" })
    if step == :erase { model = [] }
    return
  }

  gaps = listen(tab, "Answer the woodpecker")
  heard = shares(gaps[0] / 2, gaps[1] / 2)
  expect not model.any(arrow => arrow.heard == heard)
  match step {
    :true_copy => {
      answer_with(tab, gaps)
      model.push(Arrow { heard, tapped: heard, score: 100 })
    }
    :march => {
      answer_with(tab, [400, 400, 400])
      error = F64(gaps.sum(gap => (gap - 560).abs())) / 1680.0
      score = (100.0 - 200.0 * error).round().to_int_clamped(0, 100)
      model.push(Arrow { heard, tapped: shares(280, 280), score })
    }
    :drop_a_knock => answer_with(tab, gaps[..2])
    :add_a_tap => answer_with(tab, gaps + [500])
    else => {
      tap_gaps(tab, gaps)
      tab.press("escape")
      wait(3s)
    }
  }

  tab.click("Your map")
}

test "the saved map is a plain list of the complete answers since it was erased" (steps: Steps) {
  tab = open_page()
  tab.set_frame_rate(1)
  tab.click("Your map")
  var model = List<Arrow>()
  for step in steps {
    take_step(tab, step, edit model)
    expect stored_arrows(tab) == model and tab.count(css(".arrow")) == model.size
  }
}

test "two tabs that answer at the same time both reach the map" {
  (one, other) = (open_page(), open_page())
  _ = listen(one, "Start listening")
  _ = listen(other, "Start listening")
  for _ in 0..4 {
    one.press("j")
    other.press("j")
    wait(400ms)
  }

  wait(2s)
  one.click("Your map")
  expect arrow_count(one) == 2
}

// A map with one arrow, which can't be read unless the score is from 0 to 100.
fn map_scoring(score: Int) -> Text {
  json.fill(
    `{"arrows":[{"heard":?,"tapped":?,"score":?}]}`,
    shares(320, 260),
    shares(280, 280),
    score,
  )
}

fn open_saved(text: Str) -> BrowserTab {
  tab = open_page()
  store_map(tab, text)
  tab.reload()
  tab
}

// Whether each screen says that the map can't be read. It ends on the map's screen.
fn notices(tab: BrowserTab) -> List<Bool> {
  var found = List<Bool>()
  for screen in ["The woods", "Your map"] {
    tab.click(screen)
    found.push(
      tab.screen()
        .contains("Your saved map can’t be read. The next answer that’s mapped starts a new map")
    )
  }

  found
}

test "both screens say that the map can't be read, until an answer starts a new one" {
  tab = open_saved(map_scoring(180))
  expect notices(tab) == [true, true]
  tab.reload()
  expect notices(tab) == [true, true]

  gaps = listen(tab, "Answer the woodpecker")
  answer_with(tab, gaps[..2])
  expect notices(tab) == [true, true]
  expect tab.stored_keys(:local) == [storage_key]
  expect stored_map(tab) == map_scoring(180)

  answer_with(tab, listen(tab, "Answer the woodpecker"))
  expect notices(tab) == [false, false] and tab.count(css(".arrow")) == 1
  expect set_aside_map(tab) == map_scoring(180)
}

test "a first visit has no notice" { expect notices(open_page()) == [false, false] }

test "a saved map that can't be read is set aside, and play goes on" {
  (good, bad) = (`{"first":180,"second":240,"third":420}`, `{"first":1,"second":1,"third":1}`)
  (fields, kept) = each<(Text, Int)>(
    ("\"heard\":{bad}", 0),
    ("\"heard\":{good},\"tapped\":{bad},\"score\":100", 0),
    ("\"heard\":{good},\"tapped\":{good},\"score\":101", 0),
    ("\"heard\":{good},\"tapped\":{good},\"score\":100", 1),
  )
  tab = open_page()
  store_map(tab, `{"arrows":[{` + fields + `}]}`)
  tab.reload()
  answer_with(tab, listen(tab, "Start listening"))
  tab.click("Your map")
  expect arrow_count(tab) == kept + 1
}

type Damage = cut_short | lose_a_byte | gain_a_digit

fn damaged(text: Str, damage: Damage, place: u8) -> Text {
  at = Int(place) % text.size
  text[..at] + match damage {
    :cut_short => ""
    :lose_a_byte => text[at + 1..]
    :gain_a_digit => "1{text[at..]}"
  }
}

test "a damaged map is either shown, or owned up to and left alone" (
  damage: Damage,
  place: u8,
  is_reloaded: Bool,
) {
  text = damaged(map_scoring(80), damage, place)
  tab = open_saved(map_scoring(80))
  store_map(tab, text)
  if is_reloaded { tab.reload() }
  is_broken = json.try_decode<Chart>(text) is none
  expect notices(tab) == [is_broken, is_broken]
  expect tab.count(css(".arrow")) == if is_broken and is_reloaded { 0 } else { 1 }
  expect stored_map(tab) == text
}

test "if the map is damaged while it's open, the new one keeps the arrows that still show" {
  is_reloaded = each(false, true)
  tab = open_saved(map_scoring(80))
  store_map(tab, map_scoring(180))
  if is_reloaded { tab.reload() }
  expect tab.has_text(css(".unreadable"), "The new one keeps the arrows") == not is_reloaded
  answer_with(tab, listen(tab, "Start listening"))
  expect stored_arrows(tab).size == if is_reloaded { 1 } else { 2 }
  expect set_aside_map(tab) == map_scoring(180)
}

test "the notice stays for as long as the new map can't be saved" {
  tab = open_saved(map_scoring(180))
  tab.set_storage_full(true)
  answer_with(tab, listen(tab, "Start listening"))
  expect notices(tab) == [true, true] and stored_map(tab) == map_scoring(180)

  tab.set_storage_full(false)
  answer_with(tab, listen(tab, "Answer the woodpecker"))
  expect notices(tab) == [false, false]
  expect set_aside_map(tab) == map_scoring(180)
}

test "erasing asks first, and then starts everything over" {
  tab = open_page(arrows: five_arrows)
  answer_with(tab, listen(tab, "Start listening"))
  tab.click("Your map")
  tab.click("Hear answer 6")
  tab.click("Erase the map")
  tab.click("Cancel")
  expect arrow_count(tab) == 6

  tab.click("Erase the map")
  tab.click("Erase")
  expect arrow_count(tab) == 0 and tab.count(css(".sample .strip")) == 0
  tab.click("The woods")
  expect tab.is_visible("Start listening") and progress(tab) == "0 of 10 mapped"
  expect stored_map(tab) == `{"arrows":[],"echoes":[]}`
}

fn keys_with_arrows(tab: BrowserTab) -> List<Text> {
  tab.stored_keys(:local).filter(key => tab.stored(:local, key)?.contains("heard") == true)
}

test "erasing removes the map that was set aside too, and Cancel leaves both" {
  tab = open_saved(map_scoring(180))
  answer_with(tab, listen(tab, "Start listening"))
  tab.click("Your map")
  tab.click("Erase the map")
  tab.click("Cancel")
  expect stored_arrows(tab).size == 1
  expect set_aside_map(tab) == map_scoring(180)

  tab.click("Erase the map")
  tab.click("Erase")
  expect keys_with_arrows(tab) == []
  tab.reload()
  expect notices(tab) == [false, false] and tab.is_visible("No arrows yet")
}

// What may have been saved before. A newer page's map has a field that this one doesn't know.
type Past = readable | unreadable | newer

fn Past.saved_text(self) -> Text {
  match self {
    :readable => map_scoring(80)
    :unreadable => map_scoring(180)
    :newer => map_scoring(80).replace(`"score"`, `"speed":90,"score"`)
  }
}

test "erasing leaves no arrow under any key, whatever was saved, even if storage is full" {
  (first, last) = (each(Past.all), each(Past.all))
  tab = open_saved(first.saved_text())
  similar_key = "{storage_key}ping"
  tab.store(:local, similar_key, "another page’s")
  answer_with(tab, listen(tab, "Start listening"))
  other = open_page()
  store_map(tab, last.saved_text())
  tab.set_storage_full(each(false, true))
  tab.click("Your map")
  tab.click("Erase the map")
  tab.click("Erase")
  expect keys_with_arrows(tab) == []
  expect notices(tab) == [false, false] and tab.is_visible("No arrows yet")
  expect tab.stored(:local, similar_key) == "another page’s"

  // Nor does a tab that had the old arrows bring them back.
  tab.set_storage_full(false)
  answer_with(other, listen(other, "Start listening"))
  expect keys_with_arrows(tab) == [storage_key] and stored_arrows(tab).size == 1
}

test "an echo outlasts a pause and a look at the map, and leaves no trace once it's stopped" {
  tab = open_page()
  for turn in 0..3 {
    _ = listen(tab, if turn == 0 { "Start listening" } else { "Next phrase" })
    answer_with(tab, [360, 240, 240])
  }

  before = stored_map(tab)
  expect listen(tab, "Follow the echo") == [720, 480, 480]
  answer_with(tab, [330, 255, 255])
  _ = listen(tab, "Next phrase")
  tab.click("Pause")
  tab.click("Your map")
  expect listen(tab, "Carry on with the echo") == [660, 510, 510]
  tab.click("Stop the echo")
  tab.click("Your map")
  expect tab.count(css(".arrow")) == 3 and not tab.is_visible("Your echoes")
  expect stored_map(tab) == before
  expect tab.stored_keys(:local) == [storage_key]

  tab.click("The woods")
  wait(700ms)
  expect progress(tab) == "3 of 10 mapped"
  gaps = listen(tab, "Next phrase")
  starts = stored_arrows(tab).map(arrow => arrow.heard)
  most = repertoire.map(rhythm => room_around(rhythm, starts)).max()
  expect room_around(shares(gaps[0] / 2, gaps[1] / 2), starts) == most
}

test "erasing says how many echoes will go, and leaves none, finished or not" {
  (finished, is_half_played, counted) = each<(Size, Bool, Text)>(
    (0, false, "1 arrow"),
    (2, false, "1 arrow and 2 echoes"),
    (0, true, "1 arrow and 1 echo (0 finished and 1 unfinished)"),
    (1, true, "1 arrow and 2 echoes (1 finished and 1 unfinished)"),
  )
  tab = open_page(arrows: [arrow_s])
  for _ in 0..finished {
    _ = follow(tab)
    answer_each(tab, [even, even])
  }

  if is_half_played {
    _ = follow(tab)
    answer_with(tab, even)
  }

  tab.click("Your map")
  if finished > 0 { tab.click("Hear echo 1") }
  tab.click("Erase the map")
  expect tab.is_visible("This removes {counted}, and can’t be undone.")
  tab.click("Erase")
  expect keys_with_arrows(tab) == [] and tab.count(css(".echoes, .trail, .journey")) == 0
  tab.click("The woods")
  expect tab.is_visible("Start listening") and tab.count(css(".echo-header")) == 0
}

test "erasing in one tab removes the echo that another is playing or showing" {
  tab = open_page(arrows: [arrow_s], echoes: [echo_of(arrow_s, [even, even])])
  _ = follow(tab)
  answer_with(tab, even)
  tab.click("Your map")
  tab.click("Hear echo 1")

  other = open_page()
  other.click("Your map")
  other.click("Erase the map")
  other.click("Erase")
  wait(100ms)
  expect tab.count(css(".echoes, .trail, .journey")) == 0
  _ = listen(tab, "Answer the woodpecker")
  expect tab.count(css(".echo-header")) == 0 and keys_with_arrows(tab) == []
}

test "an echo that finishes before its tab has heard of an erasure isn't saved" {
  tab = open_page(arrows: [arrow_s])
  _ = follow(tab)
  answer_with(tab, even)
  _ = listen(tab, "Next phrase")
  tab.store(:local, storage_key, none, is_heard: false)
  tap_gaps(tab, even)
  wait(3s)
  expect tab.stored_keys(:local) == []
}

test "a review doesn't offer the echo of an arrow that another tab has erased" {
  tab = open_page()
  answer_with(tab, listen(tab, "Start listening"))
  expect tab.is_visible("Follow the echo")
  store_map(tab, `{"arrows":[]}`)
  expect not tab.is_visible("Follow the echo")
}

test "two tabs that finish echoes at the same time both have them saved" {
  (one, other) = (open_page(arrows: [arrow_s]), open_page())
  for tab in [one, other] {
    _ = follow(tab)
    answer_with(tab, even)
    _ = listen(tab, "Next phrase")
  }

  for _ in 0..4 {
    one.press("j")
    other.press("j")
    wait(400ms)
  }

  wait(2s)
  one.click("Your map")
  expect one.count(css(".echoes tbody tr")) == 2
}

test "an echo can be followed and listed when the browser has no room to save" {
  tab = open_page()
  tab.set_storage_full(true)
  answer_with(tab, listen(tab, "Start listening"))
  _ = listen(tab, "Follow the echo")
  answer_each(tab, [even, even])
  tab.click("Your map")
  expect read_back(tab, ".echoes td.wrap") == ["It settled on the march, 1:1:1"]
}

test "an echo that was saved as flying off by a doubled tap still opens, and is listed" {
  tab = open_page()
  text = json.fill(
    `{"arrows":[?],"echoes":[{"arrow":?,"answers":[?]}]}`,
    arrow_s,
    arrow_s,
    shares(600, 35),
  )
  store_map(tab, text)
  tab.reload()
  tab.click("Your map")
  expect read_back(tab, ".echoes tbody tr") == ["1 43:29:29 It flew off the map 1"]
  expect stored_map(tab) == text
}

// Each of these lines up with any of the others, so it's a complete answer unless it has a doubled
// tap. The last has one, except after a short gap.
table Reply | gaps: [Int; 3] {
  march     | [560, 560, 560]
  near_miss | [600, 540, 540]
  gallop    | [840, 420, 420]
  short     | [740, 740, 200]
  too_short | [760, 760, 160]
}

type Move = answer(Reply, is_slow: Bool) | slip | look_at_the_map | stop | start_over | reload

type Moves = List<Move> where it.size <= 5

fn stored_echoes(tab: BrowserTab) -> List<List<[Int; 3]>> {
  json.decode<Chart>(stored_map(tab) else "").echoes.map(kept => {
    kept.answers.map(rhythm => [2 * rhythm.first, 2 * rhythm.second, 2 * rhythm.third])
  })
}

// Each move begins and ends with the woodpecker waiting for an answer in an echo of the one arrow.
test "an echo drums the last complete answer, and is saved just when it finishes" (moves: Moves) {
  arrow = Arrow { ..arrow_s, tapped: shares(360, 360) }
  tab = open_page(arrows: [arrow])
  tab.set_frame_rate(1)
  var answers = List<[Int; 3]>(), finished = List<List<[Int; 3]>>()
  var drummed = follow(tab)
  for move in moves {
    var is_over = move is :stop | :start_over | :reload
    match move {
      :answer(reply, is_slow) => {
        answer_with(tab, reply.gaps.map(gap => if is_slow { 2 * gap } else { gap / 2 }))
        is_doubled = is_plainly_doubled(times_of(drummed), times_of(reply.gaps))
        if not is_doubled { answers.push(reply.gaps) }
        is_over = plain_ending(answers) != ""
        button = if is_doubled { "Try it again" } else { "Next phrase" }
        if is_over { finished.push(answers) } else { drummed = listen(tab, button) }
      }
      :slip => {
        answer_with(tab, drummed[..2])
        drummed = listen(tab, "Try it again")
      }
      :look_at_the_map => {
        tap_gaps(tab, even)
        tab.click("Your map")
        drummed = listen(tab, "Carry on with the echo")
      }
      :stop => tab.click("Stop the echo")
      :start_over => {}
      :reload => {
        // A fake speaker can't be called while its tab unloads.
        tab.click("Pause")
        tab.reload()
      }
    }

    if is_over { (answers, drummed) = ([], follow(tab)) }
    expect drummed == (answers.last() else [720, 720, 240])
    expect tab.has_text(css(".echo-header"), "{answers.size} of 6 answers done")
    expect stored_echoes(tab) == finished and stored_arrows(tab) == [arrow]
  }
}
