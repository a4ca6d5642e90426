import ../rules/helpers { shares }
import ../rules/patterns { Family, patterns, points_at }
import ../rules/phrase { repertoire }

expect point_of(shares(672, 84)).text() == "20.0 606.0"
expect point_of(shares(84, 672)).text() == "680.0 606.0"
expect point_of(shares(84, 84)).text() == "350.0 34.4"
expect point_of(shares(280, 280)).text() == "350.0 415.5"

type Gap = Int where 0 <= it <= 420

test "a region is as empty to the woodpecker as it looks on the map" (gaps: [Gap; 4]) {
  (one, other) = (shares(gaps[0], gaps[1]), shares(gaps[2], gaps[3]))
  (from, to) = (point_of(one), point_of(other))
  drawn = (to.x - from.x).hypot(to.y - from.y)

  // A side is 660 long. Along it, one gap gains the 588 parts that another loses.
  expect drawn.is_near(F64(one.squared_distance(other)).sqrt() * 660.0 / 588.0.hypot(588.0), 0.001)
}

fn drawn_distance(from: Point, to: Point) -> F64 { (to.x - from.x).hypot(to.y - from.y) }
fn bearing(from: Point, to: Point) -> F64 { (to.y - from.y).atan2(to.x - from.x).to_degrees() }

// README.md's rule, measured on the picture with a ruler and a protractor. The slack is only there
// to keep an exact tie from being lost to rounding.
fn is_drawn_pointing_at(family: Family, start: Point, end: Point) -> Bool {
  slack = 0.000000001
  orders = patterns.filter(order => order.family == family).map(order => point_of(order.rhythm))
  orders.any(order => {
    turn = (bearing(start, end) - bearing(start, order)).abs()
    orders.all(other => drawn_distance(start, order) <= drawn_distance(start, other) + slack)
      and min(turn, 360.0 - turn) <= 30.0 + slack
      and drawn_distance(end, order) < drawn_distance(start, order) - slack
  })
}

type Nudge = Int where -70 <= it <= 70

test "an arrow points at the families that it's seen to" (
  choice: u16,
  nudges: [Nudge; 2],
  gaps: [Gap; 2],
) {
  heard = repertoire[Int(choice) % repertoire.size]
  nearby = shares(heard.first + nudges[0], heard.second + nudges[1])
  for tapped in [nearby, shares(gaps[0], gaps[1])] {
    for family in Family.all {
      expect points_at(family, heard, tapped)
        == is_drawn_pointing_at(family, point_of(heard), point_of(tapped))
    }
  }
}

test "an arrow that would leave the map stops where it crosses the edge" {
  expect arrow_tip(shares(184, 240), shares(34, 300)).text() == point_of(shares(84, 280)).text()
  expect arrow_tip(shares(184, 240), shares(84, 300)).text() == point_of(shares(84, 300)).text()
}

test "a point gives back its rhythm, and there's none beside the triangle" {
  for rhythm in repertoire { expect rhythm_at(point_of(rhythm)) == rhythm }
  for (x, y) in [(100.0, 100.0), (600.0, 100.0), (350.0, 620.0)] {
    expect rhythm_at(Point { x, y }) is none
  }
}
