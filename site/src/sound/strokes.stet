// Strokes of a beak on wood, and how a bird moves around them.

// Each voice has its own pitch in hertz, and its own place from left to right.
pub table Voice | pitch: F64 | pan: F64 {
  woodpecker    | 520.0      | -0.7
  you           | 780.0      | 0.7
  pattern       | 1170.0     | 0.0
}

// `at` is in milliseconds.
pub data Stroke { voice: Voice, at: Int }

pub fn Stroke.later_by(self, ms: Int) -> Stroke { Stroke { ..self, at: @at + ms } }

pub fn strokes_of(voice: Voice, times: [Int]) -> List<Stroke> {
  times.map(at => Stroke { voice, at })
}

const swing_ms = 60.0
const recoil_ms = 150.0

// How far back a bird leans, from 0 at the moment of a stroke to 1 at rest. Each age is the time
// since one of its strokes, and is negative for a stroke that's still to come.
pub fn lean(ages: [Int]) -> F64 {
  var least = 1.0
  for age in ages {
    least = min(least, F64(age) / if age < 0 { -swing_ms } else { recoil_ms })
  }

  least.abs()
}
