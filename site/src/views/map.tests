import test_tabs { css, wait }
import ../player {
  FakeSpeaker, answer_with, arrow_count, last_played, listen, open_long_map, open_map, open_page,
  played_gaps, played_times, read_back, score,
}
import ../rules/helpers { arrow_s, five_arrows, three_echoes }
import ../rules/model {
  Tenths, Wobble, is_plain_score, one_for_one, plain_fractions, times_of, wobbled,
}
import ../rules/patterns { patterns }
import ../sound/speaker { Speaker }

with test_tabs, Speaker = FakeSpeaker {}

test "an arrow runs from what was heard to what was tapped" {
  tab = open_map([five_arrows[3]])

  // It ends at 1:1:1, in the middle. It starts to the right of that, and a little higher.
  expect tab.attribute(css(".shaft"), "d") == "M378.1 405.8L350.0 415.5"
  expect tab.attribute(css(".head"), "transform") == "translate(350.0 415.5) rotate(161)"
  expect tab.attribute(css(`[data-pattern="1:1:1"]`), "transform") == "translate(350.0 415.5)"
}

// The triangle's corners are where one gap has eight tenths of the time, and the others one each.
fn plain_point(gaps: [Int]) -> List<F64> {
  weights = plain_fractions(gaps).map(fraction => (fraction - 0.1) / 0.7)
  [
    20.0 * weights[0] + 680.0 * weights[1] + 350.0 * weights[2],
    606.0 * weights[0] + 606.0 * weights[1] + 34.4 * weights[2],
  ]
}

test "an uneven answer's score and arrow are shown" (
  is_long: Bool,
  wobble: Wobble,
  tenths: Tenths,
) {
  tab = open_page()
  tab.set_frame_rate(1)
  if is_long { tab.click("7 knocks") }
  heard = listen(tab, "Start listening")
  tapped = wobbled(heard, wobble, tenths)
  answer_with(tab, tapped)
  shown = score(tab).to_int() else panic("there's no score")
  pairs = one_for_one(heard.size + 1)
  expect is_plain_score(shown, pairs, times_of(heard), times_of(tapped))

  tab.click("Your map")
  expect arrow_count(tab) == 1
  path = tab.attribute(css(".shaft"), "d") else ""
  drawn = path.replace("M", "").replace("L", " ").words().list().filter_map(word => word.to_float())

  // Rounding a rhythm to whole parts moves it up to 0.85 across and 0.5 down, and the path has
  // tenths.
  for i, exact in plain_point(heard) + plain_point(tapped) {
    expect drawn[i].is_near(exact, if i % 2 == 0 { 0.9 } else { 0.6 })
  }

  expect read_back(tab, "tbody td:last-child") == ["{shown}"]
}

test "a pattern has a ring for each answer that it pulled in" {
  tab = open_map(five_arrows)
  expect tab.texts(css(".pulling text")) == ["1:1:1", "1:1:2", "2:1:1"]
  expect tab.count(css(`[data-pattern="1:1:2"] .ring`)) == 2 and tab.count(css(".ring")) == 4
  expect arrow_count(tab) == 5 and tab.count(css(".cut-short")) == 1

  // The last arrow stops on the right edge, a third of the way down from the top.
  expect tab.attribute(css(".cut-short .shaft"), "d")?.ends_with("L460.0 224.9") == true
}

test "a pattern has six rings at most" {
  tab = open_long_map()
  expect tab.count(css(`[data-pattern="1:1:1"] .ring`)) == 6
  expect tab.count(css(`[data-pattern="3:2:2"] .ring`)) == 1
}

test "an arrow plays what was heard, and then what was tapped" {
  tab = open_map([five_arrows[0]])
  tab.click(css(".arrow .heard"))
  expect read_back(tab, ".sample p") == ["Heard 21:29:50", "Tapped 25:25:50"]
  expect played_times() == [0, 360, 840, 1680]
  for x in [0, 180, 420, 840] { expect tab.count(css(".sample .woodpecker [cx='{x}']")) == 1 }
  wait(3s)
  expect played_times() == [0, 420, 840, 1680] and last_played()[0].voice == :you
}

test "a pattern or any other spot can be heard" {
  tab = open_map([])
  tab.click("Hear the tresillo, with 0 arrows pointing at it")
  expect played_times() == [0, 630, 1260, 1680, 2310, 2940, 3360]

  // The first press is near enough to 1:1:1. The second is near the top, on the line down the
  // middle.
  for (x, y, label) in [(355.0, 410.0, "The march, 1:1:1"), (350.0, 116.0, "This spot, 15:15:70")] {
    tab.point_at(css(".triangle"), x, y)
    tab.pointer_down()
    tab.pointer_up()
    expect read_back(tab, ".sample p") == [label]
  }
}

test "pressing the end of a pattern's label plays that pattern" {
  tab = open_map([])
  tab.point_at(css(".triangle"), 361.0, 433.0)
  tab.pointer_down()
  tab.pointer_up()
  expect read_back(tab, ".sample p") == ["The march, 1:1:1"]
}

test "both ends of every label play its pattern, even in the glow of another" {
  set_time_limit(2m)
  tab = open_map(List.filled(6, five_arrows[3]))
  (width, height) = each((1280, 800), (390, 800))
  tab.resize(width, height)
  (labels, figure) = (tab.bounding_boxes(css(".label text")), tab.bounding_box(css("figure")))
  for i, pattern in patterns {
    box = labels[i]
    for across in [0.1, 0.9] {
      tab.point_at(
        css("figure"),
        box.x + across * box.width - figure.x,
        box.y + 0.7 * box.height - figure.y,
      )
      tab.pointer_down()
      tab.pointer_up()
      expect read_back(tab, ".sample p") == ["The {pattern.family.title}, {pattern.label}"]
    }
  }
}

test "the arrow keys walk over the map from its middle" {
  tab = open_map([])
  var visited = List<Text>()
  for _ in 0..4 {
    tab.press_in(css(".triangle"), "up")
    visited.append(read_back(tab, ".sample p"))
  }

  expect visited
    == ["This spot, 31:32:37", "The aksak, 2:2:3", "This spot, 27:27:47", "The gallop, 1:1:2"]
}

test "neither a press beside the triangle nor a step past its edge changes what's picked" {
  tab = open_map([])
  tab.click("Hear the march, with 0 arrows pointing at it")
  tab.point_at(css(".triangle"), 60.0, 300.0)
  tab.pointer_down()
  tab.pointer_up()
  expect read_back(tab, ".sample p") == ["The march, 1:1:1"]

  last = "This spot, 44:44:13"
  for label in [
    "This spot, 35:35:30", "The tresillo, 3:3:2", "The skip, 2:2:1", "This spot, 42:42:16", last,
    last, last,
  ] {
    tab.press_in(css(".triangle"), "down")
    expect read_back(tab, ".sample p") == [label]
  }
}

test "a shortcut with an arrow key is left to the browser, and doesn't walk over the map" {
  tab = open_map([])
  (held, key) = (each("alt", "ctrl", "meta"), each("up", "down", "left", "right"))
  tab.press_in(css(".triangle"), "{held}+{key}")
  expect tab.count(css(".cursor")) == 0
  tab.press_in(css(".triangle"), key)
  expect tab.count(css(".cursor")) == 1
}

test "picking an echo draws its trail and plays its journey, until something else is picked" {
  tab = open_map([arrow_s], echoes: three_echoes())
  expect tab.count(css(".trail")) == 0
  tab.click("Hear echo 2")
  expect read_back(tab, ".sample .outcome") == ["This echo flew off the map"]

  // The last stop is on the right edge, where the first gap has a tenth.
  stops = ["254.6 464.1", "282.7 454.4", "381.4 283.3", "460.0 224.9"]
  expect tab.attribute(css(".trail .string"), "d") == "M{stops.join("L")}"
  expect tab.count(css(".trail .bead")) == 4 and tab.count(css(".arrow")) == 1
  wait(500ms)
  for step, gaps in [[780, 440, 460], [720, 480, 480], [368, 480, 832], [68, 600, 1012]] {
    expect played_gaps() == gaps
    expect tab.attribute(css(".trail .sounding"), "transform") == "translate({stops[step]})"
    expect tab.count(css(".journey li:nth-child({step + 1}).sounding")) == 1
    wait(2580ms)
  }

  tab.click("Hear answer 1")
  expect tab.count(css(".trail, .journey")) == 0
}

test "an echo's journey and its line of the legend show only while it's picked" {
  tab = open_long_map()
  tab.click("Answers")
  tab.click("Answers")
  expect not tab.is_visible("The echo’s trail")
  tab.click("Hear echo 1")
  expect tab.is_visible("This echo didn’t settle") and tab.count(css(".journey li")) == 8
  expect tab.is_visible("The echo’s trail")
  tab.click("Hear the march, with 11 arrows pointing at it")
  expect tab.count(css(".journey")) == 0 and not tab.is_visible("The echo’s trail")
}
