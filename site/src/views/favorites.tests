import test_tabs
import ../player { FakeSpeaker, open_page, read_back }
import ../rules/chart { Arrow }
import ../rules/helpers { shares }
import ../sound/speaker { Speaker }

with test_tabs, Speaker = FakeSpeaker {}

fn headline(arrows: List<Arrow>) -> Text {
  tab = open_page(arrows: arrows)
  tab.click("Your map")
  read_back(tab, ".summary h2").join("")
}

test "one even answer doesn't make the march a favorite" {
  even = Arrow { heard: shares(320, 260), tapped: shares(280, 280), score: 81 }
  expect headline([even]) == "No clear favorite yet"
}

test "someone who always goes halfway to the march isn't told of the aksak, where they land" {
  from_flourish = Arrow { heard: shares(460, 190), tapped: shares(370, 235), score: 57 }
  from_staircase = Arrow { heard: shares(380, 140), tapped: shares(330, 210), score: 67 }
  expect headline(List.filled(9, from_flourish) + [from_staircase]) == "The march pulls you in"
}
