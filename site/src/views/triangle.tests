import ../rules/helpers { shares }
import ../rules/phrase { repertoire }

expect point_of(shares(672, 84)).text() == "20.0 606.0"
expect point_of(shares(84, 672)).text() == "680.0 606.0"
expect point_of(shares(84, 84)).text() == "350.0 34.4"
expect point_of(shares(280, 280)).text() == "350.0 415.5"

type Gap = Int where 0 <= it <= 420

test "a region is as empty to the woodpecker as it looks on the map" (gaps: [Gap; 4]) {
  (one, other) = (shares(gaps[0], gaps[1]), shares(gaps[2], gaps[3]))
  (from, to) = (point_of(one), point_of(other))
  drawn = (to.x - from.x).hypot(to.y - from.y)

  // A side is 660 long. Along it, one gap gains the 588 parts that another loses.
  expect drawn.is_near(F64(one.squared_distance(other)).sqrt() * 660.0 / 588.0.hypot(588.0), 0.001)
}

test "an arrow that would leave the map stops where it crosses the edge" {
  expect arrow_tip(shares(184, 240), shares(34, 300)).text() == point_of(shares(84, 280)).text()
  expect arrow_tip(shares(184, 240), shares(84, 300)).text() == point_of(shares(84, 300)).text()
}

test "a point gives back its rhythm, and there's none beside the triangle" {
  for rhythm in repertoire { expect rhythm_at(point_of(rhythm)) == rhythm }
  for (x, y) in [(100.0, 100.0), (600.0, 100.0), (350.0, 620.0)] {
    expect rhythm_at(Point { x, y }) is none
  }
}
