import ../rules/helpers { shares }
import ../rules/phrase { repertoire }

expect point_of(shares(672, 84)).text() == "20.0 606.0"
expect point_of(shares(84, 672)).text() == "680.0 606.0"
expect point_of(shares(84, 84)).text() == "350.0 34.4"
expect point_of(shares(280, 280)).text() == "350.0 415.5"

test "an arrow that would leave the map stops where it crosses the edge" {
  expect arrow_tip(shares(184, 240), shares(34, 300)).text() == point_of(shares(84, 280)).text()
  expect arrow_tip(shares(184, 240), shares(84, 300)).text() == point_of(shares(84, 300)).text()
}

test "a point gives back its rhythm, and there's none beside the triangle" {
  for rhythm in repertoire { expect rhythm_at(point_of(rhythm)) == rhythm }
  for (x, y) in [(100.0, 100.0), (600.0, 100.0), (350.0, 620.0)] {
    expect rhythm_at(Point { x, y }) is none
  }
}
