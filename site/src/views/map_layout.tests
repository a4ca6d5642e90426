// How the map's screen fits windows of every size, and how what's picked comes into view.
import test_tabs { BrowserTab, css, wait }
import ../player { FakeSpeaker, is_on_screen, open_map, open_page, read_back }
import ../rules/chart { Arrow }
import ../rules/helpers { arrow_s, echo_of, five_arrows, shares, three_echoes }
import ../rules/patterns { patterns }
import ../rules/phrase { repertoire }
import ../sound/speaker { Speaker }

with test_tabs, Speaker = FakeSpeaker {}

// Sixty arrows, from all over the map, that end on the march and the gallop.
fn crowd() -> List<Arrow> {
  ends = [shares(280, 280), shares(210, 210), shares(420, 210), shares(210, 420)]
  List.filled_by(60, i => Arrow {
    heard: repertoire[i * repertoire.size / 60],
    tapped: ends[i % 4],
    score: 50,
  })
}

// Each label is big enough, is clear of the others, and is on top of whatever else is drawn there.
fn expect_readable_labels(tab: BrowserTab) {
  expect tab.texts(css(".label text")) == patterns.map(pattern => pattern.label)
  expect tab.count(css(".label ~ :not(.label)")) == 0 and tab.count(css(".label rect")) == 22
  boxes = tab.bounding_boxes(css(".label rect"))
  marks = tab.bounding_boxes(css(".landmark path"))
  for i, box in boxes {
    // A label's backing is as tall as its font's size.
    expect box.height >= 12.0
    expect not (boxes[..i] + marks).any(other => other.overlaps(box))
  }
}

test "the whole map is in view on a short laptop screen" {
  tab = open_page()
  tab.resize(1366, 680)
  tab.click("Your map")
  triangle = tab.bounding_box(css(".triangle"))
  expect triangle.y + triangle.height <= 680.0
}

test "every label can be read among sixty arrows, on a laptop and on a phone" {
  tab = open_map(crowd())
  tab.resize(each(1280, 390), 800)
  expect tab.texts(css(".pulling text")) == ["1:1:1", "1:1:2", "1:2:1", "2:1:1"]
  expect_readable_labels(tab)
}

test "ten answers fit on one screen of a phone, with every column in view" {
  tab = open_map(five_arrows + five_arrows)
  tab.resize(390, 700)
  (section, table) = (tab.bounding_box(css(".answers")), tab.bounding_box(css("table")))
  expect tab.count(css("tbody tr")) == 10 and section.height <= 700.0
  expect table.x + table.width <= section.x + section.width
  expect read_back(tab, "tbody tr")[1] == "9 30:36:35 33:33:33 The march, 1:1:1 85"
}

test "an answer that's picked at the foot of the table comes into view, with its echo's button" {
  set_time_limit(2m)
  tab = open_map(List.filled(10, arrow_s))
  (width, height) = each((1280, 800), (390, 800), (844, 390))
  tab.resize(width, height)
  tab.click("Hear answer 1")
  wait(1s)
  for box in tab.bounding_boxes(css(".arrow.picked, .follow")) {
    // A page scrolls by whole pixels.
    expect box.y.round() >= 0.0 and (box.y + box.height).round() <= F64(height)
  }

  expect tab.is_visible("Follow the echo") and tab.count(css(".arrow.picked")) == 10
}

test "a trail comes into view, and leaves every label readable, on a laptop and on a phone" {
  tab = open_map(crowd() + [arrow_s], echoes: three_echoes())
  tab.resize(each(1280, 390), 800)
  tab.click("Hear echo 3")
  wait(1s)
  trail = tab.bounding_box(css(".trail"))
  expect trail.y >= 0.0 and trail.y + trail.height <= 800.0
  expect_readable_labels(tab)
  card = tab.bounding_box(css(".sample"))
  expect not tab.bounding_boxes(css(".label")).any(label => label.overlaps(card))
  expect not tab.overflows_horizontally(css(".sheet"))
}

test "on a sideways phone, a trail near the top and an arrow near the bottom come into view" {
  set_time_limit(2m)
  high = Arrow { heard: shares(200, 200), tapped: shares(170, 170), score: 71 }
  low = Arrow { heard: shares(390, 280), tapped: shares(420, 280), score: 86 }
  tab = open_page(arrows: [high, low], echoes: [
    echo_of(high, [[336, 336, 1008], [336, 336, 1008]]),
  ])
  (width, height) = each((844, 390), (667, 331))
  tab.resize(width, height)
  tab.click("Your map")
  tab.click("Hear echo 1")
  expect is_on_screen(tab, ".trail", height)
  for answer in [1, 2] {
    tab.click("Hear answer {answer}")
    expect is_on_screen(tab, ".arrow.picked", height) and is_on_screen(tab, ".follow", height)
  }
}

// This runs from the triangle's top corner to its bottom edge, so any other fits if it does.
const tallest = Arrow { heard: shares(84, 84), tapped: shares(378, 378), score: 0 }

fn open_tallest(width: Int, height: Int) -> BrowserTab {
  wander: List<[Int; 3]> = [[200, 200, 1280], [740, 740, 200]]
  tab = open_page(arrows: [tallest], echoes: [echo_of(tallest, wander + wander + wander)])
  tab.set_frame_rate(1)
  tab.resize(width, height)
  tab.click("Your map")
  tab
}

fn expect_picks_in_view(tab: BrowserTab, height: Int) {
  tab.click("Hear echo 1")
  expect is_on_screen(tab, ".trail", height)
  tab.click("Hear answer 1")
  expect is_on_screen(tab, ".arrow.picked", height) and is_on_screen(tab, ".follow", height)
  expect not tab.overflows_horizontally(css("html, .sheet"))
}

// The sizes are on both sides of each width at which the layout changes.
test "the tallest trail and arrow come into view in any window down to 667 by 331" {
  set_time_limit(4m)
  width = each(667, 704, 705, 844, 1056, 1057, 1920)
  tab = open_tallest(width, 331)
  for height in 331..800 by 45 {
    tab.resize(width, height)
    expect_picks_in_view(tab, height)
  }
}

test "an arrow that's pressed on a partly hidden triangle comes into view too, with its button" {
  tab = open_tallest(667, 331)
  (scrolled, end) = each((0.0, ".heard"), (300.0, ".head"))
  tab.scroll_by(css("h1"), 0.0, scrolled)
  expect not is_on_screen(tab, ".arrow", 331)
  tab.click(css(".arrow {end}"))
  expect is_on_screen(tab, ".arrow.picked", 331) and is_on_screen(tab, ".follow", 331)
}

test "in a short window every label can be read, and neither the card nor the legend covers one" {
  set_time_limit(2m)
  tab = open_tallest(667, 331)
  tab.click(each("Hear echo 1", "Hear answer 1"))
  for (width, height) in [
    (667, 331), (667, 700), (844, 390), (1024, 600), (1920, 331), (1920, 450),
  ] {
    tab.resize(width, height)
    expect_readable_labels(tab)
    for box in tab.bounding_boxes(css(".sample, .legend")) {
      expect not tab.bounding_boxes(css(".label, .corner")).any(label => label.overlaps(box))
    }
  }
}
