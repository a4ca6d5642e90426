// The dawn sky and the far ridges of firs, which lie behind everything else.
import random

const width = 1600.0
const height = 900.0

// These are drawn from fixed seeds when the page is built. The farthest is first.
const ridges: List<Text> = [
  ridge(1, ground: 520.0, tallest: 70.0),
  ridge(2, ground: 630.0, tallest: 120.0),
  ridge(3, ground: 770.0, tallest: 190.0),
  ridge(4, ground: 930.0, tallest: 240.0),
]

fn ridge(seed: Int, ground: F64 = 0.0, tallest: F64 = 0.0) -> Text {
  var rng = random.new(seed)
  var path = "", hill = "M0 {height}", x = -20.0
  while x < width + tallest {
    y = ground + 34.0 * (x / 230.0 + F64(seed) * 2.0).sin()
    hill.add("L{x.round()} {y.round() - 8.0}")
    path.add(fir(x, y, tallest * (0.55 + 0.45 * rng.float())))
    x += tallest * (0.16 + 0.24 * rng.float())
  }

  "{hill}V{height}Z{path}"
}

// A fir is five overlapping triangles.
fn fir(x: F64, ground: F64, size: F64) -> Text {
  var path = ""
  for tier in 0..5 {
    top = (ground - size * (1.0 - 0.16 * F64(tier))).round()
    (reach, drop) = ((size * (0.09 + 0.04 * F64(tier))).round(), (size * 0.38).round())
    path.add("M{x.round()} {top}l{reach} {drop}h{-2.0 * reach}z")
  }

  path
}

pub view Forest() {
  <svg
    class="forest"
    viewBox="0 0 {width} {height}"
    preserveAspectRatio="xMidYMax slice"
    aria-hidden="true"
  >
    <circle class="sun-glow" cx="800" cy="270" r="300"/>
    <circle class="sun-glow" cx="800" cy="270" r="210"/>
    <circle class="sun" cx="800" cy="270" r="130"/>
    for depth, outline in ridges key depth { <path class="ridge ridge-{depth}" d={outline}/> }
  </svg>
}
