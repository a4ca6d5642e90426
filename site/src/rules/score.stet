// What an answer scores, once its taps have been matched with the knocks.
import ./alignment { Alignment, farthest }
import ./rhythm { divide_rounded }
import ./taps { is_performance, shape_length }

pub type Score = Int where 0 <= it <= 100

// The errors in the gaps are added up, and each hundredth of the phrase that they come to costs two
// points. What's left is scaled down by the share of knocks and taps that found no match.
pub fn score_of(lined_up: Alignment, knocks: [Int]) -> Score {
  proved require is_performance(knocks) and lined_up.pairs.size <= knocks.size
  proved require every pair in lined_up.pairs { pair.knock < knocks.size }
  claim never panics
  claim is_right_score(result, lined_up, knocks)
  claim if result == 100 { lined_up.pairs.size == knocks.size == lined_up.placed.size }

  pairs = lined_up.pairs

  // Any two taps fit any two knocks at some speed, so the first two matches earn nothing.
  earned = pairs.size - 2
  if earned <= 0 { return 0 }
  possible = knocks.size + lined_up.placed.size - pairs.size - 2

  lateness = pairs.map(pair => lined_up.placed[pair.tap] - knocks[pair.knock])
  var error = 0
  for i in 1..pairs.size {
    invariant 0 <= error <= i * 4 * farthest
    invariant error == range_list(1, i).sum(end => gap_error(lined_up, knocks, end))

    error += (lateness[i] - lateness[i - 1]).abs()
  }

  span = knocks[lined_up.last().knock] - knocks[lined_up.first().knock]

  // These keep the products in range, and the score from 0 to 100.
  prove 0 < span <= shape_length and 0 < earned <= possible <= 40
  prove 0 <= max(span - 2 * error, 0) * earned <= span * possible <= 40_000_000

  // One slip costs at least a point, so it can't be lost in the rounding.
  prove if earned < possible { 100 * earned <= 99 * possible }
  prove if earned < possible {
    100 * max(span - 2 * error, 0) * earned <= 99 * span * possible
  }

  divide_rounded(100 * max(span - 2 * error, 0) * earned, span * possible)
}

// The score as README.md gives it, to the nearest point.
pub spec fn is_right_score(score: Int, lined_up: Alignment, knocks: [Int]) -> Bool {
  require every pair in lined_up.pairs { pair.knock < knocks.size }

  matches = lined_up.pairs.size
  if matches <= 2 { return score == 0 }
  slips = (knocks.size - matches) + (lined_up.placed.size - matches)
  span = knocks[lined_up.pairs[matches - 1].knock] - knocks[lined_up.pairs[0].knock]
  error = range_list(1, matches).sum(i => gap_error(lined_up, knocks, i))

  // The exact score is points / parts.
  points = max(100 * span - 200 * error, 0) * (matches - 2)
  parts = span * (matches - 2 + slips)
  2 * (score * parts - points).abs() <= parts
}

// How far out the gap that ends at a match is, in milliseconds. It's 0 if there's no such gap.
spec fn gap_error(lined_up: Alignment, knocks: [Int], end: Int) -> Int {
  from = lined_up.pairs.get(end - 1) else return 0
  to = lined_up.pairs.get(end) else return 0
  if max(from.knock, to.knock) >= knocks.size { return 0 }
  heard = knocks[to.knock] - knocks[from.knock]
  tapped = lined_up.placed[to.tap] - lined_up.placed[from.tap]
  (tapped - heard).abs()
}
