import test_tabs { css }
import ../player { FakeSpeaker, answer_each, follow, open_map, progress, read_back }
import ../rules/helpers { arrow_s, even, marched, three_echoes }
import ../sound/speaker { Speaker }

with test_tabs, Speaker = FakeSpeaker {}

test "echoes are listed and counted, outlast a reload, and leave the rest of the map as it was" {
  tab = open_map(List.filled(5, marched))
  the_rest = ".summary, .favorites li, .pulling text, .answers tbody tr"
  before = read_back(tab, the_rest)
  expect not tab.is_visible("Your echoes")
  for i, gaps in [[840, 420, 420], [420, 420, 840], even] {
    _ = follow(tab, answer: i + 1)
    answer_each(tab, [gaps, gaps])
  }

  for _ in 0..2 {
    expect progress(tab) == "0 of 10 mapped"
    tab.click("Your map")
    expect tab.is_visible("Your echoes") and tab.has_text(css(".echoes"), "Of 3 finished echoes,")
    expect read_back(tab, ".settlings li")[..3] == ["gallop: 2", "march: 1", "skip: 0"]
    expect read_back(tab, ".echoes tbody tr") == [
      "3 33:33:33 It settled on the march, 1:1:1 2",
      "2 33:33:33 It settled on the gallop, 1:1:2 2",
      "1 33:33:33 It settled on the gallop, 2:1:1 2",
    ]
    expect tab.count(css(".arrow")) == 5 and tab.count(css(".ring")) == 5
    expect tab.is_visible("The march pulls you in") and read_back(tab, the_rest) == before
    tab.reload()
  }
}

test "echoes that didn't settle are listed too, and are among those that the counts are out of" {
  tab = open_map([arrow_s], echoes: three_echoes())
  expect read_back(tab, ".echoes td.wrap")
    == ["It didn’t settle", "It flew off the map", "It settled on the march, 1:1:1"]
  expect tab.has_text(css(".echoes"), "Of 3 finished echoes,")
  expect read_back(tab, ".settlings li:not(.unused)") == ["march: 1"]
  expect read_back(tab, ".echoes .hint")
    == ["Even with no pull at all, up to a quarter of echoes settle by chance."]
}
