// Where each rhythm lies on the triangular map. The longer a gap is, the nearer the rhythm is to
// that gap's corner: the first is at the bottom left, the second at the bottom right, and the third
// on top.
import ../rules/rhythm { Rhythm, least_share, whole }

pub const width = 700.0
pub const height = 640.0

const side = 660.0
const rise = side * 3.0.sqrt() / 2.0
const left = 20.0
const base = 606.0

const range = F64(whole - 3 * least_share)

pub data Point { x: F64, y: F64 }

pub fn point_of(rhythm: Rhythm) -> Point {
  (second, third) =
    (F64(rhythm.second - least_share) / range, F64(rhythm.third - least_share) / range)
  Point { x: left + side * (second + third / 2.0), y: base - rise * third }
}

// The rhythm at a point, or none if that's off the map.
pub fn rhythm_at(point: Point) -> Rhythm? {
  up = (base - point.y) / rise
  across = (point.x - left) / side - up / 2.0
  if up < 0.0 or across < 0.0 or up + across > 1.0 { return none }
  (second, third) = (share_at(across), share_at(up))
  Rhythm { first: whole - second - third, second, third }
}

fn share_at(fraction: F64) -> Int { least_share + (fraction * range).round().to_int_clamped() }

// Where an arrow ends. One that would leave the map keeps its direction, and stops at the edge.
pub fn arrow_tip(heard: Rhythm, tapped: Rhythm) -> Point {
  var reach = 1.0
  for i, to in tapped.shares() {
    from = heard.shares()[i]
    if to < least_share <= from { reach = min(reach, F64(from - least_share) / F64(from - to)) }
  }

  (start, end) = (point_of(heard), point_of(tapped))
  Point { x: start.x + (end.x - start.x) * reach, y: start.y + (end.y - start.y) * reach }
}

pub const outline: Text = "M{left} {base}h{side}l{-side / 2.0} {-rise}z"

// Along each of these lines, one gap has a whole number of tenths.
pub const grid: Text = grid_lines()

fn grid_lines() -> Text {
  var path = ""
  for tenths in 2..8 {
    rest = 9 - tenths
    for (a, b) in [
      (Rhythm.of_gaps(tenths, 1, rest), Rhythm.of_gaps(tenths, rest, 1)),
      (Rhythm.of_gaps(1, tenths, rest), Rhythm.of_gaps(rest, tenths, 1)),
      (Rhythm.of_gaps(1, rest, tenths), Rhythm.of_gaps(rest, 1, tenths)),
    ] {
      path.add("M{point_of(a).text()}L{point_of(b).text()}")
    }
  }

  path
}

pub fn Point.text(self) -> Text { "{@x.to_fixed(1)} {@y.to_fixed(1)}" }
