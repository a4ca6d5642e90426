import test_tabs { BrowserTab, css, wait }
import ../player { FakeSpeaker, answer_with, listen, open_page, progress, tap_gaps }
import ../rules/chart { Arrow }
import ../rules/helpers { shares }
import ../sound/speaker { Speaker }

with test_tabs, Speaker = FakeSpeaker {}

// The first three are pulled to 1:1:2, 1:1:2 and 2:1:1, the fourth to 1:1:1, and the last to
// nothing.
const sample: List<Arrow> = [
  Arrow { heard: shares(180, 240), tapped: shares(210, 210), score: 86 },
  Arrow { heard: shares(240, 180), tapped: shares(215, 205), score: 88 },
  Arrow { heard: shares(420, 180), tapped: shares(420, 210), score: 86 },
  Arrow { heard: shares(250, 300), tapped: shares(280, 280), score: 85 },
  Arrow { heard: shares(184, 240), tapped: shares(34, 300), score: 28 },
]

fn open_map(arrows: List<Arrow>) -> BrowserTab {
  tab = open_page(arrows: arrows)
  tab.click("Your map")
  tab
}

fn arrow_count(tab: BrowserTab) -> Int { tab.count(css(".arrow")) }

test "an arrow runs from what was heard to what was tapped" {
  tab = open_map([sample[3]])

  // It ends at 1:1:1, in the middle. It starts to the right of that, and a little higher.
  expect tab.attribute(css(".shaft"), "d") == "M378.1 405.8L350.0 415.5"
  expect tab.attribute(css(".head"), "transform") == "translate(350.0 415.5) rotate(161)"
  expect tab.attribute(css(`[data-pattern="1:1:1"]`), "transform") == "translate(350.0 415.5)"
}

test "a pattern has a ring for each answer that it pulled in" {
  tab = open_map(sample)
  expect tab.texts(css(".pulling text")) == ["1:1:1", "1:1:2", "2:1:1"]
  expect tab.count(css(`[data-pattern="1:1:2"] .ring`)) == 2 and tab.count(css(".ring")) == 4
  expect arrow_count(tab) == 5 and tab.count(css(".cut-short")) == 1
}

test "a session of ten different phrases ends at the map, which outlasts a reload" {
  tab = open_page(arrows: [sample[0]])
  var heard = Set<List<Int>>()
  for turn in 0..10 {
    heard.add(listen(tab, if turn == 0 { "Start listening" } else { "Next phrase" }))
    answer_with(tab, [400, 400, 400])
  }

  expect heard.size == 10 and progress(tab) == "10 of 10 mapped"
  tab.click("See your map")
  expect arrow_count(tab) == 11 and tab.count(css(".arrow.old")) == 1

  gaps = listen(tab, "Play another session")
  expect progress(tab) == "0 of 10 mapped" and not heard.has(gaps)
  answer_with(tab, gaps[..2])
  tab.reload()
  tab.click("Your map")
  expect arrow_count(tab) == 11
}

test "opening the map in the middle of an answer drops it, and keys there aren't taps" {
  tab = open_page()
  gaps = listen(tab, "Start listening")
  tap_gaps(tab, gaps[..2])
  tab.click("Your map")
  wait(300ms)
  tab.press("j")
  wait(10s)
  expect arrow_count(tab) == 0
  expect listen(tab, "Answer the woodpecker") == gaps
  answer_with(tab, gaps)
  expect progress(tab) == "1 of 10 mapped"
}

test "two tabs that answer at the same time both reach the map" {
  (one, other) = (open_page(), open_page())
  _ = listen(one, "Start listening")
  _ = listen(other, "Start listening")
  for _ in 0..4 {
    one.press("j")
    other.press("j")
    wait(400ms)
  }

  wait(2s)
  one.click("Your map")
  expect arrow_count(one) == 2
}

test "a saved map that can't be read is set aside, and play goes on" {
  tab = open_page()
  tab.store(:local, "woodpecker-map", `{"arrows":[{"heard":{"first":1,"second":1,"third":1}}]}`)
  tab.reload()
  answer_with(tab, listen(tab, "Start listening"))
  tab.click("Your map")
  expect arrow_count(tab) == 1
}
