// A rhythm is how three gaps share their time, whatever the speed. Each is one point on the map.
import json { Json }

// The time is cut into this many parts, since 3, 4, 5, 6, 7 and 8 beats all divide it exactly.
pub const whole = 840

pub type Share = Int where 0 <= it <= whole

pub data Rhythm { first: Share, second: Share, third: Share } where first + second + third == whole
pub Rhythm is Json

// The rhythm of three gaps, which may be in any unit.
pub fn Rhythm.of_gaps(first: Int, second: Int, third: Int) -> Rhythm {
  require first >= 0 and second >= 0 and third >= 0 and first + second + third > 0

  // Each share is within one part of its gap's.
  spec gaps = [first, second, third]
  claim every i in 0..3 {
    (result.shares()[i] * gaps.sum() - gaps[i] * whole).abs() <= gaps.sum()
  }

  // Rounding the two boundaries, and not the three gaps, keeps the total exact.
  total = first + second + third
  early = divide_rounded(first * whole, total)
  late = divide_rounded((first + second) * whole, total)
  Rhythm { first: early, second: late - early, third: whole - late }
}

pub fn Rhythm.shares(self) -> [Int; 3] { [@first, @second, @third] }

// The map leaves out rhythms with a gap under a tenth, which gives the others much more room.
pub const least_share = whole / 10

pub fn Rhythm.is_on_map(self) -> Bool {
  claim result == every share in @shares() { 10 * share >= whole }

  @first >= least_share and @second >= least_share and @third >= least_share
}

// The square of the distance between two rhythms on the map. It's left squared so that it's exact.
pub fn Rhythm.squared_distance(self, other: Rhythm) -> Int {
  claim result >= 0
  claim (result == 0) == (self == other)

  square(@first - other.first) + square(@second - other.second) + square(@third - other.third)
}

pub fn square(n: Int) -> Int { n * n }

// Divides to the nearest whole number. A half is rounded up.
pub fn divide_rounded(amount: Int, divisor: Int) -> Int {
  require divisor > 0
  claim -divisor <= 2 * (amount - result * divisor) < divisor

  (2 * amount + divisor).floor_div(2 * divisor)
}
