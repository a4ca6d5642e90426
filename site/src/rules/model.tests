// README.md's rules, worked out plainly in floats from the times of the knocks and the taps. It
// shares no code with the rules that it checks.
import ./alignment { Pair }

// How long each of a performance's gaps is, as a percentage of the woodpecker's.
pub type Percent = Int where 80 <= it <= 120
pub type Wobble = [Percent; 6]

// An answer that wobbles, and that lasts this many tenths as long as the phrase.
pub type Tenths = Int where 5 <= it <= 20

pub fn wobbled(gaps: [Int], wobble: Wobble, tenths: Tenths) -> List<Int> {
  List.filled_by(gaps.size, i => gaps[i] * wobble[i] * tenths / 1000)
}

pub fn gaps_of(times: [Int]) -> List<Int> {
  List.filled_by(times.size - 1, i => times[i + 1] - times[i])
}

pub fn times_of(gaps: [Int]) -> List<Int> { List.filled_by(gaps.size + 1, i => gaps[..i].sum()) }

pub fn one_for_one(count: Size) -> List<Pair> {
  List.filled_by(count, i => Pair { knock: i, tap: i })
}

// Each of the three gaps' fraction of the time.
pub fn plain_fractions(gaps: [Int]) -> List<F64> {
  List.filled_by(3, i => F64(gaps.chunks(3).map(round => round[i]).sum()) / F64(gaps.sum()))
}

// Whether no gap is under a tenth of a round, or more than a quarter away from its average over the
// rounds. The page measures in millionths, so each limit is eased by a little more than that.
pub fn could_be_meant(gaps: [Int]) -> Bool {
  round = F64(3 * gaps.sum()) / F64(gaps.size)
  for i, gap in gaps {
    average = plain_fractions(gaps)[i % 3] * round
    if F64(gap) < 0.09999 * round or not F64(gap).is_near(average, 0.25001 * average) {
      return false
    }
  }

  true
}

// Whether an answer with the right number of taps has a doubled one. Both performances are brought
// to the product of their lengths, so that a tenth and a half are exact.
pub fn is_plainly_doubled(knocks: [Int], taps: [Int]) -> Bool {
  heard = gaps_of(knocks).map(gap => gap * gaps_of(taps).sum())
  tapped = gaps_of(taps).map(gap => gap * gaps_of(knocks).sum())
  for i, gap in tapped {
    if 10 * gap < heard[..3].sum() and 2 * gap < heard[i] { return true }
  }

  false
}

// Every way to go on from `pairs`, which is far too slow for the page.
pub fn all_matchings(pairs: List<Pair>, knock_count: Size, tap_count: Size) -> List<List<Pair>> {
  var found: List<List<Pair>> = [pairs]
  for knock in (pairs.last().map(pair => pair.knock + 1) else 0)..knock_count {
    for tap in (pairs.last().map(pair => pair.tap + 1) else 0)..tap_count {
      found.append(all_matchings(pairs + [Pair { knock, tap }], knock_count, tap_count))
    }
  }

  found
}

// Whether a score is right for these matches. The page rounds the score, and before that it moves
// each inner tap by up to half a millisecond, which changes the gaps on both sides of it.
pub fn is_plain_score(score: Int, pairs: [Pair], knocks: [Int], taps: [Int]) -> Bool {
  if pairs.size <= 2 { return score == 0 }
  heard = gaps_of(pairs.map(pair => knocks[pair.knock]))
  tapped = gaps_of(pairs.map(pair => taps[pair.tap]))
  var error = 0.0
  for i in 0..heard.size {
    error += (F64(tapped[i]) / F64(tapped.sum()) - F64(heard[i]) / F64(heard.sum())).abs()
  }

  (inner, slips) = (pairs.size - 2, knocks.size + taps.size - 2 * pairs.size)
  exact = max(100.0 - 2.0 * 100.0 * error, 0.0) * F64(inner) / F64(inner + slips)
  F64(score).is_near(exact, 0.5 + 200.0 * F64(inner) / F64(heard.sum()))
}

// How far out the matched taps are in all, in milliseconds, and 420 for each slip.
pub fn plain_cost(pairs: [Pair], knocks: [Int], taps: [Int]) -> F64 {
  (first, last) = (pairs[0], pairs[pairs.size - 1])
  speed = F64(knocks[last.knock] - knocks[first.knock]) / F64(taps[last.tap] - taps[first.tap])
  var total = 420.0 * F64(knocks.size - pairs.size + taps.size - pairs.size)
  for pair in pairs {
    tapped = F64(taps[pair.tap] - taps[first.tap]) * speed
    total += (tapped - F64(knocks[pair.knock] - knocks[first.knock])).abs()
  }

  total
}

// Every order of every family, as the beats in each gap.
fn familiar_beats() -> List<List<Int>> {
  families = [[1, 1, 1], [1, 1, 2], [1, 2, 2], [1, 1, 3], [1, 2, 3], [2, 2, 3], [2, 3, 3]]
  List
    .filled_by(27, i => List.filled_by(3, gap => i / 3.pow(gap) % 3 + 1))
    .filter(beats => families.any(family => beats.sorted() == family))
}

fn is_close(gaps: [Int], beats: [Int]) -> Bool {
  var total = 0.0
  for i, fraction in plain_fractions(gaps) {
    apart = 840.0 * (fraction - plain_fractions(beats)[i])
    total += apart * apart
  }

  total.sqrt() <= 24.000001
}

// How an echo stands after these complete answers: "flew off", the pattern that it settled on,
// "unsettled", or "" if it goes on. Their gaps have to be whole parts of 840.
pub fn plain_ending(answers: [[Int; 3]]) -> Text {
  last = answers.last() else return ""
  if last.any(gap => 10 * gap < last.sum()) { return "flew off" }
  for beats in familiar_beats() {
    if answers.size >= 2 and is_close(answers[answers.size - 2], beats) and is_close(last, beats) {
      return "{beats[0]}:{beats[1]}:{beats[2]}"
    }
  }

  if answers.size == 6 { "unsettled" } else { "" }
}
