import test_tabs { css, wait }
import ./player { FakeSpeaker, answer_with, arrow_count, listen, open_page, progress, tap_gaps }
import ./rules/helpers { five_arrows }
import ./sound/speaker { Speaker }

with test_tabs, Speaker = FakeSpeaker {}

test "a session of ten different phrases ends at the map, which outlasts a reload" {
  tab = open_page(arrows: [five_arrows[0]])
  var heard = Set<List<Int>>()
  for turn in 0..10 {
    heard.add(listen(tab, if turn == 0 { "Start listening" } else { "Next phrase" }))
    answer_with(tab, [400, 400, 400])
  }

  expect heard.size == 10 and progress(tab) == "10 of 10 mapped"
  tab.click("See your map")
  expect arrow_count(tab) == 11 and tab.count(css(".arrow.old")) == 1

  gaps = listen(tab, "Play another session")
  expect progress(tab) == "0 of 10 mapped" and not heard.has(gaps)
  answer_with(tab, gaps[..2])
  tab.reload()
  tab.click("Your map")
  expect arrow_count(tab) == 11
}

test "opening the map in the middle of an answer drops it, and keys there aren't taps" {
  tab = open_page()
  gaps = listen(tab, "Start listening")
  tap_gaps(tab, gaps[..2])
  tab.click("Your map")
  wait(300ms)
  tab.press("j")
  wait(10s)
  expect arrow_count(tab) == 0
  expect listen(tab, "Answer the woodpecker") == gaps
  answer_with(tab, gaps)
  expect progress(tab) == "1 of 10 mapped"
}
