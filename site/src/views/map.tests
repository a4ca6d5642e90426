import test_tabs { BrowserTab, css, wait }
import ../player {
  FakeSpeaker, answer_with, last_played, listen, open_map, open_page, played_times, progress,
  read_back, score, store_map, stored_map, tap_gaps,
}
import ../rules/chart { Arrow }
import ../rules/helpers { arrow_s, shares }
import ../rules/model {
  Tenths, Wobble, is_plain_score, one_for_one, plain_fractions, times_of, wobbled,
}
import ../rules/patterns { patterns }
import ../rules/phrase { repertoire }
import ../sound/speaker { Speaker }

with test_tabs, Speaker = FakeSpeaker {}

// The first three are pulled to 1:1:2, 1:1:2 and 2:1:1, the fourth to 1:1:1, and the last to
// nothing.
const answers: List<Arrow> = [
  Arrow { heard: shares(180, 240), tapped: shares(210, 210), score: 86 },
  Arrow { heard: shares(240, 180), tapped: shares(215, 205), score: 88 },
  Arrow { heard: shares(420, 180), tapped: shares(420, 210), score: 86 },
  Arrow { heard: shares(250, 300), tapped: shares(280, 280), score: 85 },
  Arrow { heard: shares(184, 240), tapped: shares(34, 300), score: 28 },
]

fn arrow_count(tab: BrowserTab) -> Int { tab.count(css(".arrow")) }

test "an arrow runs from what was heard to what was tapped" {
  tab = open_map([answers[3]])

  // It ends at 1:1:1, in the middle. It starts to the right of that, and a little higher.
  expect tab.attribute(css(".shaft"), "d") == "M378.1 405.8L350.0 415.5"
  expect tab.attribute(css(".head"), "transform") == "translate(350.0 415.5) rotate(161)"
  expect tab.attribute(css(`[data-pattern="1:1:1"]`), "transform") == "translate(350.0 415.5)"
}

// The triangle's corners are where one gap has eight tenths of the time, and the others one each.
fn plain_point(gaps: [Int]) -> List<F64> {
  weights = plain_fractions(gaps).map(fraction => (fraction - 0.1) / 0.7)
  [
    20.0 * weights[0] + 680.0 * weights[1] + 350.0 * weights[2],
    606.0 * weights[0] + 606.0 * weights[1] + 34.4 * weights[2],
  ]
}

test "an uneven answer's score and arrow are shown" (
  is_long: Bool,
  wobble: Wobble,
  tenths: Tenths,
) {
  tab = open_page()
  tab.set_frame_rate(1)
  if is_long { tab.click("7 knocks") }
  heard = listen(tab, "Start listening")
  tapped = wobbled(heard, wobble, tenths)
  answer_with(tab, tapped)
  shown = score(tab).to_int() else panic("there's no score")
  pairs = one_for_one(heard.size + 1)
  expect is_plain_score(shown, pairs, times_of(heard), times_of(tapped))

  tab.click("Your map")
  expect arrow_count(tab) == 1
  path = tab.attribute(css(".shaft"), "d") else ""
  drawn = path.replace("M", "").replace("L", " ").words().list().filter_map(word => word.to_float())

  // Rounding a rhythm to whole parts moves it up to 0.85 across and 0.5 down, and the path has
  // tenths.
  for i, exact in plain_point(heard) + plain_point(tapped) {
    expect drawn[i].is_near(exact, if i % 2 == 0 { 0.9 } else { 0.6 })
  }

  expect read_back(tab, "tbody td:last-child") == ["{shown}"]
}

test "a pattern has a ring for each answer that it pulled in" {
  tab = open_map(answers)
  expect tab.texts(css(".pulling text")) == ["1:1:1", "1:1:2", "2:1:1"]
  expect tab.count(css(`[data-pattern="1:1:2"] .ring`)) == 2 and tab.count(css(".ring")) == 4
  expect arrow_count(tab) == 5 and tab.count(css(".cut-short")) == 1

  // The last arrow stops on the right edge, a third of the way down from the top.
  expect tab.attribute(css(".cut-short .shaft"), "d")?.ends_with("L460.0 224.9") == true
}

test "a session of ten different phrases ends at the map, which outlasts a reload" {
  tab = open_page(arrows: [answers[0]])
  var heard = Set<List<Int>>()
  for turn in 0..10 {
    heard.add(listen(tab, if turn == 0 { "Start listening" } else { "Next phrase" }))
    answer_with(tab, [400, 400, 400])
  }

  expect heard.size == 10 and progress(tab) == "10 of 10 mapped"
  tab.click("See your map")
  expect arrow_count(tab) == 11 and tab.count(css(".arrow.old")) == 1

  gaps = listen(tab, "Play another session")
  expect progress(tab) == "0 of 10 mapped" and not heard.has(gaps)
  answer_with(tab, gaps[..2])
  tab.reload()
  tab.click("Your map")
  expect arrow_count(tab) == 11
}

test "opening the map in the middle of an answer drops it, and keys there aren't taps" {
  tab = open_page()
  gaps = listen(tab, "Start listening")
  tap_gaps(tab, gaps[..2])
  tab.click("Your map")
  wait(300ms)
  tab.press("j")
  wait(10s)
  expect arrow_count(tab) == 0
  expect listen(tab, "Answer the woodpecker") == gaps
  answer_with(tab, gaps)
  expect progress(tab) == "1 of 10 mapped"
}

test "two tabs that answer at the same time both reach the map" {
  (one, other) = (open_page(), open_page())
  _ = listen(one, "Start listening")
  _ = listen(other, "Start listening")
  for _ in 0..4 {
    one.press("j")
    other.press("j")
    wait(400ms)
  }

  wait(2s)
  one.click("Your map")
  expect arrow_count(one) == 2
}

test "a saved map that can't be read is set aside, and play goes on" {
  (good, bad) = (`{"first":180,"second":240,"third":420}`, `{"first":1,"second":1,"third":1}`)
  (fields, kept) = each<(Text, Int)>(
    ("\"heard\":{bad}", 0),
    ("\"heard\":{good},\"tapped\":{bad},\"score\":100", 0),
    ("\"heard\":{good},\"tapped\":{good},\"score\":101", 0),
    ("\"heard\":{good},\"tapped\":{good},\"score\":100", 1),
  )
  tab = open_page()
  store_map(tab, `{"arrows":[{` + fields + `}]}`)
  tab.reload()
  answer_with(tab, listen(tab, "Start listening"))
  tab.click("Your map")
  expect arrow_count(tab) == kept + 1
}

test "the favorites are ranked, and add up" {
  tab = open_map(answers)
  expect read_back(tab, ".summary") == [
    "No clear favorite yet A favorite needs 5 arrows pointing at it. The highest count is 3. You tidied 4 of 5 answers toward a familiar pattern. Your average score is 75.",
  ]
  expect read_back(tab, ".favorites li")[..3] == ["gallop 1:1:2 3", "march 1:1:1 1", "skip 1:2:2 0"]
  expect tab.attribute(css(".favorites li:nth-child(2) .bar span"), "style") == "width: 33%;"
}

test "an arrow plays what was heard, and then what was tapped" {
  tab = open_map([answers[0]])
  tab.click(css(".arrow .heard"))
  expect read_back(tab, ".sample p") == ["Heard 21:29:50", "Tapped 25:25:50"]
  expect played_times() == [0, 360, 840, 1680]
  for x in [0, 180, 420, 840] { expect tab.count(css(".sample .woodpecker [cx='{x}']")) == 1 }
  wait(3s)
  expect played_times() == [0, 420, 840, 1680] and last_played()[0].voice == :you
}

test "a pattern or any other spot can be heard" {
  tab = open_map([])
  tab.click("Hear the tresillo, with 0 arrows pointing at it")
  expect played_times() == [0, 630, 1260, 1680, 2310, 2940, 3360]

  // The first press is near enough to 1:1:1. The second is near the top, on the line down the
  // middle.
  for (x, y, label) in [(355.0, 410.0, "The march, 1:1:1"), (350.0, 116.0, "This spot, 15:15:70")] {
    tab.point_at(css(".triangle"), x, y)
    tab.pointer_down()
    tab.pointer_up()
    expect read_back(tab, ".sample p") == [label]
  }
}

test "pressing the end of a pattern's label plays that pattern" {
  tab = open_map([])
  tab.point_at(css(".triangle"), 361.0, 433.0)
  tab.pointer_down()
  tab.pointer_up()
  expect read_back(tab, ".sample p") == ["The march, 1:1:1"]
}

test "both ends of every label play its pattern, even in the glow of another" {
  set_time_limit(2m)
  tab = open_map(List.filled(6, answers[3]))
  (width, height) = each((1280, 800), (390, 800))
  tab.resize(width, height)
  (labels, figure) = (tab.bounding_boxes(css(".label text")), tab.bounding_box(css("figure")))
  for i, pattern in patterns {
    box = labels[i]
    for across in [0.1, 0.9] {
      tab.point_at(
        css("figure"),
        box.x + across * box.width - figure.x,
        box.y + 0.7 * box.height - figure.y,
      )
      tab.pointer_down()
      tab.pointer_up()
      expect read_back(tab, ".sample p") == ["The {pattern.family.title}, {pattern.label}"]
    }
  }
}

// Sixty arrows, from all over the map, that end on the march and the gallop.
pub fn crowd() -> List<Arrow> {
  ends = [shares(280, 280), shares(210, 210), shares(420, 210), shares(210, 420)]
  List.filled_by(60, i => Arrow {
    heard: repertoire[i * repertoire.size / 60],
    tapped: ends[i % 4],
    score: 50,
  })
}

// Each label is big enough, is clear of the others, and is on top of whatever else is drawn there.
pub fn expect_readable_labels(tab: BrowserTab) {
  expect tab.texts(css(".label text")) == patterns.map(pattern => pattern.label)
  expect tab.count(css(".label ~ :not(.label)")) == 0 and tab.count(css(".label rect")) == 22
  boxes = tab.bounding_boxes(css(".label rect"))
  marks = tab.bounding_boxes(css(".landmark path"))
  for i, box in boxes {
    // A label's backing is as tall as its font's size.
    expect box.height >= 12.0
    expect not (boxes[..i] + marks).any(other => other.overlaps(box))
  }
}

test "every label can be read among sixty arrows, on a laptop and on a phone" {
  tab = open_map(crowd())
  tab.resize(each(1280, 390), 800)
  expect tab.texts(css(".pulling text")) == ["1:1:1", "1:1:2", "1:2:1", "2:1:1"]
  expect_readable_labels(tab)
}

test "the arrow keys walk over the map from its middle" {
  tab = open_map([])
  var visited = List<Text>()
  for _ in 0..4 {
    tab.press_in(css(".triangle"), "up")
    visited.append(read_back(tab, ".sample p"))
  }

  expect visited
    == ["This spot, 31:32:37", "The aksak, 2:2:3", "This spot, 27:27:47", "The gallop, 1:1:2"]
}

test "a shortcut with an arrow key is left to the browser, and doesn't walk over the map" {
  tab = open_map([])
  (held, key) = (each("alt", "ctrl", "meta"), each("up", "down", "left", "right"))
  tab.press_in(css(".triangle"), "{held}+{key}")
  expect tab.count(css(".cursor")) == 0
  tab.press_in(css(".triangle"), key)
  expect tab.count(css(".cursor")) == 1
}

test "the table lists the newest answer first, and plays the right one once it's sorted" {
  tab = open_map(answers)
  expect read_back(tab, "tbody tr")[..3] == [
    "5 22:29:50 4:36:60 None 28",
    "4 30:36:35 33:33:33 The march, 1:1:1 85",
    "3 50:21:29 50:25:25 The gallop, 2:1:1 86",
  ]
  tab.click("Score")
  expect read_back(tab, "tbody td:last-child") == ["28", "85", "86", "86", "88"]
  tab.click("Hear answer 3")
  expect played_times() == [0, 840, 1200, 1680] and tab.count(css(".arrow.picked")) == 1
}

test "an answer that's picked at the foot of the table comes into view, with its echo's button" {
  set_time_limit(2m)
  tab = open_map(List.filled(10, arrow_s))
  (width, height) = each((1280, 800), (390, 800), (844, 390))
  tab.resize(width, height)
  tab.click("Hear answer 1")
  wait(1s)
  for box in tab.bounding_boxes(css(".arrow.picked, .follow")) {
    // A page scrolls by whole pixels.
    expect box.y.round() >= 0.0 and (box.y + box.height).round() <= F64(height)
  }

  expect tab.is_visible("Follow the echo") and tab.count(css(".arrow.picked")) == 10
}

test "ten answers fit on one screen of a phone, with every column in view" {
  tab = open_map(answers + answers)
  tab.resize(390, 700)
  (logbook, table) = (tab.bounding_box(css(".logbook")), tab.bounding_box(css("table")))
  expect tab.count(css("tbody tr")) == 10 and logbook.height <= 700.0
  expect table.x + table.width <= logbook.x + logbook.width
  expect read_back(tab, "tbody tr")[1] == "9 30:36:35 33:33:33 The march, 1:1:1 85"
}

test "erasing asks first, and then starts everything over" {
  tab = open_page(arrows: answers)
  answer_with(tab, listen(tab, "Start listening"))
  tab.click("Your map")
  tab.click("Hear answer 6")
  tab.click("Erase the map")
  tab.click("Cancel")
  expect arrow_count(tab) == 6

  tab.click("Erase the map")
  tab.click("Erase")
  expect arrow_count(tab) == 0 and tab.count(css(".sample .strip")) == 0
  tab.click("The woods")
  expect tab.is_visible("Start listening") and progress(tab) == "0 of 10 mapped"
  expect stored_map(tab) == `{"arrows":[],"echoes":[]}`
}
