import test_tabs { BrowserTab, css }
import ../player { FakeSpeaker, open_map, read_back }
import ../rules/chart { Arrow }
import ../rules/helpers { five_arrows, marched, shares }
import ../sound/speaker { Speaker }

with test_tabs, Speaker = FakeSpeaker {}

// This points at the gallop and the flourish.
const galloped = Arrow { heard: shares(390, 220), tapped: shares(420, 210), score: 86 }

// This overshoots the gallop, and points at the flourish alone.
const overshot = Arrow { heard: shares(390, 220), tapped: shares(470, 180), score: 62 }

// This lands near the aksak, and points at it, the march and the tresillo.
const halfway = Arrow { heard: shares(460, 190), tapped: shares(370, 235), score: 57 }

const copied = Arrow { heard: shares(320, 260), tapped: shares(320, 260), score: 100 }

fn repeated(groups: [(Size, Arrow)]) -> List<Arrow> {
  groups.flat_map(((count, arrow)) => List.filled(count, arrow))
}

fn headline(tab: BrowserTab) -> Text { read_back(tab, ".summary h2").join("") }
fn evidence(tab: BrowserTab) -> Text { read_back(tab, ".evidence").join("") }

test "the favorites are ranked, and add up" {
  tab = open_map(five_arrows)
  expect read_back(tab, ".summary") == [
    "No clear favorite yet A favorite needs 5 arrows pointing at it. The highest count is 3. You tidied 4 of 5 answers toward a familiar pattern. Your average score is 75.",
  ]
  expect read_back(tab, ".favorites li")[..3] == ["gallop 1:1:2 3", "march 1:1:1 1", "skip 1:2:2 0"]
  expect tab.attribute(css(".favorites li:nth-child(2) .bar span"), "style") == "width: 33%;"
}

test "one even answer doesn't make the march a favorite" {
  tab = open_map([marched])
  expect headline(tab) == "No clear favorite yet"
  expect evidence(tab) == "A favorite needs 4 arrows pointing at it. The highest count is 1."
  expect read_back(tab, ".favorites .number") == ["1", "0", "0", "0", "0", "0", "0"]
  expect tab.is_visible("Hear the march, with 1 arrow pointing at it")
}

test "a favorite needs 3 plus three tenths of all the arrows" {
  (evens, copies, needed, expected) = each<(Size, Size, Int, Text)>(
    (0, 1, 4, "No clear favorite yet"),
    (4, 0, 5, "No clear favorite yet"),
    (5, 0, 5, "The march pulls you in"),
    (5, 5, 6, "No clear favorite yet"),
    (6, 4, 6, "The march pulls you in"),
    (8, 12, 9, "No clear favorite yet"),
    (9, 11, 9, "The march pulls you in"),
  )
  tab = open_map(repeated([(evens, marched), (copies, copied)]))
  expect headline(tab) == expected
  expect evidence(tab)
    == "A favorite needs {needed} arrows pointing at it. The highest count is {evens}."
}

test "two families that tie are both named" {
  tab = open_map(repeated([(6, galloped), (4, copied)]))
  expect headline(tab) == "The gallop and the flourish pull you in"
}

test "a family with enough arrows isn't named if another has more" {
  tab = open_map(repeated([(6, galloped), (1, overshot), (3, copied)]))
  expect headline(tab) == "The flourish pulls you in"
  expect read_back(tab, ".favorites li")[..3]
    == ["flourish 1:1:3 7", "gallop 1:1:2 6", "march 1:1:1 0"]
}

test "three families that tie are no clear favorite" {
  tab = open_map(repeated([(10, halfway)]))
  expect headline(tab) == "No clear favorite yet"
  expect evidence(tab)
    == "A favorite needs 6 arrows pointing at it. The highest count is 10, and 3 patterns share it."
}

test "someone who always goes halfway to the march isn't told of the aksak, where they land" {
  half_even = Arrow { ..marched, tapped: shares(300, 270), score: 90 }
  tab = open_map(repeated([(9, halfway), (1, each(half_even, marched))]))
  expect headline(tab) == "The march pulls you in"
  expect read_back(tab, "tbody td").count(cell => cell == "The aksak, 3:2:2") == 9
  expect tab.count(css(`[data-pattern="3:2:2"].pulling`)) == 1
}

test "the page says which figures are about pointing, and which about landing" {
  tab = open_map([halfway])
  expect tab.name_of(css(".favorites")) == "Arrows that point at each pattern"
  expect tab.is_visible("Answers landed here") and tab.has_text(css("thead"), "Tidied toward")
}

test "an empty map has no counts to explain" {
  tab = open_map([])
  expect headline(tab) == "No arrows yet" and evidence(tab) == ""
}
