import json
import test_tabs { BrowserTab, css, wait }
import ../player {
  FakeSpeaker, answer_each, follow, is_on_screen, open_map, open_page, played_gaps, progress,
  read_back, store_map, stored_map,
}
import ../rules/chart { Arrow }
import ../rules/echo { Echo }
import ../rules/helpers { arrow_s, echo_of, even, marched, shares }
import ../rules/rhythm { Rhythm }
import ../sound/speaker { Speaker }
import ./map { crowd, expect_readable_labels }

with test_tabs, Speaker = FakeSpeaker {}

test "echoes are listed and counted, outlast a reload, and leave the rest of the map as it was" {
  tab = open_map(List.filled(5, marched))
  the_rest = ".summary, .favorites li, .pulling text, .logbook:not(.echoes) tbody tr"
  before = read_back(tab, the_rest)
  expect not tab.is_visible("Your echoes")
  for i, gaps in [[840, 420, 420], [420, 420, 840], even] {
    _ = follow(tab, answer: i + 1)
    answer_each(tab, [gaps, gaps])
  }

  for _ in 0..2 {
    expect progress(tab) == "0 of 10 mapped"
    tab.click("Your map")
    expect tab.is_visible("Your echoes") and tab.has_text(css(".echoes"), "Of 3 finished echoes,")
    expect read_back(tab, ".settlings li")[..3] == ["gallop: 2", "march: 1", "skip: 0"]
    expect read_back(tab, ".echoes tbody tr") == [
      "3 33:33:33 It settled on the march, 1:1:1 2",
      "2 33:33:33 It settled on the gallop, 1:1:2 2",
      "1 33:33:33 It settled on the gallop, 2:1:1 2",
    ]
    expect tab.count(css(".arrow")) == 5 and tab.count(css(".ring")) == 5
    expect tab.is_visible("The march pulls you in") and read_back(tab, the_rest) == before
    tab.reload()
  }
}

// A saved echo of S that flew off by a doubled tap, which none can do any longer.
fn flown_echo(answers: List<Rhythm>) -> Echo {
  json.decode<Echo>(json.fill(`{"arrow":?,"answers":?}`, arrow_s, answers))
}

// The first settles, the second flies off, and the third doesn't settle.
fn open_echoes(arrows: List<Arrow>) -> BrowserTab {
  open_map(arrows + [arrow_s], echoes: [
    echo_of(arrow_s, [[660, 510, 510], [596, 542, 542], even]),
    flown_echo([shares(184, 240), shares(34, 300)]),
    echo_of(arrow_s, [
      [600, 540, 540],
      even,
      [840, 420, 420],
      [420, 840, 420],
      [640, 520, 520],
      even,
    ]),
  ])
}

test "echoes that didn't settle are listed too, and are among those that the counts are out of" {
  tab = open_echoes([])
  expect read_back(tab, ".echoes td.wrap")
    == ["It didn’t settle", "It flew off the map", "It settled on the march, 1:1:1"]
  expect tab.has_text(css(".echoes"), "Of 3 finished echoes,")
  expect read_back(tab, ".settlings li:not(.unused)") == ["march: 1"]
  expect read_back(tab, ".echoes .hint")
    == ["Even with no pull at all, up to a quarter of echoes settle by chance."]
}

test "an echo that was saved as flying off by a doubled tap still opens, and is listed" {
  tab = open_page()
  saved = json.fill(
    `{"arrows":[?],"echoes":[{"arrow":?,"answers":[?]}]}`,
    arrow_s,
    arrow_s,
    shares(600, 35),
  )
  store_map(tab, saved)
  tab.reload()
  tab.click("Your map")
  expect read_back(tab, ".echoes tbody tr") == ["1 43:29:29 It flew off the map 1"]
  expect stored_map(tab) == saved
}

test "picking an echo draws its trail and plays its journey, until something else is picked" {
  tab = open_echoes([])
  expect tab.count(css(".trail")) == 0
  tab.click("Hear echo 2")
  expect read_back(tab, ".sample .outcome") == ["This echo flew off the map"]

  // The last stop is on the right edge, where the first gap has a tenth.
  stops = ["254.6 464.1", "282.7 454.4", "381.4 283.3", "460.0 224.9"]
  expect tab.attribute(css(".trail .string"), "d") == "M{stops.join("L")}"
  expect tab.count(css(".trail .bead")) == 4 and tab.count(css(".arrow")) == 1
  wait(500ms)
  for step, gaps in [[780, 440, 460], [720, 480, 480], [368, 480, 832], [68, 600, 1012]] {
    expect played_gaps() == gaps
    expect tab.attribute(css(".trail .sounding"), "transform") == "translate({stops[step]})"
    expect tab.count(css(".journey li:nth-child({step + 1}).sounding")) == 1
    wait(2580ms)
  }

  tab.click("Hear answer 1")
  expect tab.count(css(".trail, .journey")) == 0
}

test "a trail comes into view, and leaves every label readable, on a laptop and on a phone" {
  tab = open_echoes(crowd())
  tab.resize(each(1280, 390), 800)
  tab.click("Hear echo 3")
  wait(1s)
  trail = tab.bounding_box(css(".trail"))
  expect trail.y >= 0.0 and trail.y + trail.height <= 800.0
  expect_readable_labels(tab)
  card = tab.bounding_box(css(".sample"))
  expect not tab.bounding_boxes(css(".label")).any(label => label.overlaps(card))
  expect not tab.overflows_horizontally(css(".sheet"))
}

test "on a sideways phone, a trail near the top and an arrow near the bottom come into view" {
  set_time_limit(2m)
  high = Arrow { heard: shares(200, 200), tapped: shares(170, 170), score: 71 }
  low = Arrow { heard: shares(390, 280), tapped: shares(420, 280), score: 86 }
  tab = open_page(arrows: [high, low], echoes: [
    echo_of(high, [[336, 336, 1008], [336, 336, 1008]]),
  ])
  (width, height) = each((844, 390), (667, 331))
  tab.resize(width, height)
  tab.click("Your map")
  tab.click("Hear echo 1")
  expect is_on_screen(tab, ".trail", height)
  for answer in [1, 2] {
    tab.click("Hear answer {answer}")
    expect is_on_screen(tab, ".arrow.picked", height) and is_on_screen(tab, ".follow", height)
  }
}

// This runs from the triangle's top corner to its bottom edge, so any other fits if it does.
const tallest = Arrow { heard: shares(84, 84), tapped: shares(378, 378), score: 0 }

fn open_tallest(width: Int, height: Int) -> BrowserTab {
  wander: List<[Int; 3]> = [[200, 200, 1280], [740, 740, 200]]
  tab = open_page(arrows: [tallest], echoes: [echo_of(tallest, wander + wander + wander)])
  tab.set_frame_rate(1)
  tab.resize(width, height)
  tab.click("Your map")
  tab
}

fn expect_picks_in_view(tab: BrowserTab, height: Int) {
  tab.click("Hear echo 1")
  expect is_on_screen(tab, ".trail", height)
  tab.click("Hear answer 1")
  expect is_on_screen(tab, ".arrow.picked", height) and is_on_screen(tab, ".follow", height)
  expect not tab.overflows_horizontally(css("html, .sheet"))
}

// The sizes are on both sides of each width at which the layout changes.
test "the tallest trail and arrow come into view in any window down to 667 by 331" {
  set_time_limit(4m)
  width = each(667, 704, 705, 844, 1056, 1057, 1920)
  tab = open_tallest(width, 331)
  for height in 331..800 by 45 {
    tab.resize(width, height)
    expect_picks_in_view(tab, height)
  }
}

test "an arrow that's pressed on a partly hidden triangle comes into view too, with its button" {
  tab = open_tallest(667, 331)
  (scrolled, end) = each((0.0, ".heard"), (300.0, ".head"))
  tab.scroll_by(css("h1"), 0.0, scrolled)
  expect not is_on_screen(tab, ".arrow", 331)
  tab.click(css(".arrow {end}"))
  expect is_on_screen(tab, ".arrow.picked", 331) and is_on_screen(tab, ".follow", 331)
}

test "in a short window every label can be read, and neither the card nor the legend covers one" {
  set_time_limit(2m)
  tab = open_tallest(667, 331)
  tab.click(each("Hear echo 1", "Hear answer 1"))
  for (width, height) in [
    (667, 331), (667, 700), (844, 390), (1024, 600), (1920, 331), (1920, 450),
  ] {
    tab.resize(width, height)
    expect_readable_labels(tab)
    for box in tab.bounding_boxes(css(".sample, .legend")) {
      expect not tab.bounding_boxes(css(".label, .corner")).any(label => label.overlaps(box))
    }
  }
}
