import test_tabs { css }
import ../player { FakeSpeaker, open_map, played_times, read_back }
import ../rules/helpers { five_arrows }
import ../sound/speaker { Speaker }

with test_tabs, Speaker = FakeSpeaker {}

test "the table lists the newest answer first, and plays the right one once it's sorted" {
  tab = open_map(five_arrows)
  expect read_back(tab, "tbody tr")[..3] == [
    "5 22:29:50 4:36:60 None 28",
    "4 30:36:35 33:33:33 The march, 1:1:1 85",
    "3 50:21:29 50:25:25 The gallop, 2:1:1 86",
  ]
  tab.click("Score")
  expect read_back(tab, "tbody td:last-child") == ["28", "85", "86", "86", "88"]
  tab.click("Hear answer 3")
  expect played_times() == [0, 840, 1200, 1680] and tab.count(css(".arrow.picked")) == 1
}
