import test_tabs { BrowserTab, css }
import ../player { FakeSpeaker, open_long_map, open_map, played_times, read_back }
import ../rules/helpers { five_arrows }
import ../sound/speaker { Speaker }

with test_tabs, Speaker = FakeSpeaker {}

test "the table lists the newest answer first, and plays the right one once it's sorted" {
  tab = open_map(five_arrows)
  expect read_back(tab, "tbody tr")[..3] == [
    "5 22:29:50 4:36:60 None 28",
    "4 30:36:35 33:33:33 The march, 1:1:1 85",
    "3 50:21:29 50:25:25 The gallop, 2:1:1 86",
  ]
  tab.click("Score")
  expect read_back(tab, "tbody td:last-child") == ["28", "85", "86", "86", "88"]
  tab.click("Hear answer 3")
  expect played_times() == [0, 840, 1200, 1680] and tab.count(css(".arrow.picked")) == 1
}

fn listed(tab: BrowserTab, table: Str) -> Text { read_back(tab, "{table} tbody button").join(" ") }

const first_page = "11 10 9 8 7 6 5 4 3 2"

test "each table has pages of its own, and a later page picks the right row" {
  tab = open_long_map()
  expect listed(tab, ".answers") == first_page and listed(tab, ".echoes") == first_page
  tab.click(css(".answers [aria-label='Next page']"))
  expect listed(tab, ".answers") == "1" and listed(tab, ".echoes") == first_page
  tab.click("Hear answer 1")
  expect read_back(tab, ".sample p") == ["Heard 46:26:27", "Tapped 43:29:29"]
}

test "each table has an order of its own, and a sorted one picks the right row" {
  tab = open_long_map()
  before = read_back(tab, ".answers tbody tr")
  for _ in 0..2 { tab.click(css(".echoes th button", text: "Answers")) }
  expect listed(tab, ".echoes").starts_with("1 ") and read_back(tab, ".answers tbody tr") == before
  tab.click(css(".echoes tbody tr:first-child button"))
  expect read_back(tab, ".sample .outcome") == ["This echo didn’t settle"]
}
