// Lines an answer's taps up with a phrase's knocks, allowing for speed and for slips.
//
// Any two pairs of a knock and a tap could be the first and last that match, and they fix the
// speed. So every choice of them is tried, the taps in between are matched as an edit distance
// would match letters, and the cheapest result wins.
import ./rhythm { divide_rounded }
import ./taps { is_performance, max_taps, shape_length }

// A knock and the tap that answers it, by their positions.
pub data Pair { knock: Size, tap: Size }

// `placed` has each tap's time on the woodpecker's clock.
pub type Alignment { pub readonly pairs: List<Pair>, pub readonly placed: List<Int> }
  claim is_in_order(@pairs) and not @pairs.is_empty()
  claim every pair in @pairs { pair.tap < @placed.size }
  claim @pairs.size <= @placed.size <= max_taps and every time in @placed { time.abs() <= farthest }

// No tap is placed farther from the first knock than this, which keeps the sums from overflowing.
pub const farthest = shape_length * (shape_length + 1)

pub fn Alignment.first(self) -> Pair { @pairs[0] }
pub fn Alignment.last(self) -> Pair { @pairs[@pairs.size - 1] }

// No two pairs share a knock or a tap, and none cross.
spec fn is_in_order(pairs: [Pair]) -> Bool {
  every later in 0..pairs.size {
    every earlier in 0..later {
      pairs[earlier].knock < pairs[later].knock and pairs[earlier].tap < pairs[later].tap
    }
  }
}

// Whether `placed` is the taps at one steady speed, to the nearest millisecond. That speed puts the
// first and last matched taps on their knocks.
pub spec fn Alignment.is_placing_of(self, knocks: [Int], taps: [Int]) -> Bool {
  (first, last) = (@first(), @last())
  if @placed.size != taps.size or max(first.knock, last.knock) >= knocks.size { return false }
  (heard, tapped) = (knocks[last.knock] - knocks[first.knock], taps[last.tap] - taps[first.tap])
  every i in 0..taps.size {
    2 * ((@placed[i] - knocks[first.knock]) * tapped - (taps[i] - taps[first.tap]) * heard).abs()
      <= tapped
  }
}

// Leaving a knock or a tap unmatched costs as much as being this many milliseconds out. It's high,
// so that a badly timed tap isn't taken for a dropped one and an extra one.
const slip_cost = 420

// The best alignment of all. Here and below, the knocks are in milliseconds, and the taps may be in
// any unit.
pub fn align(knocks: [Int], taps: [Int]) -> Alignment {
  require not knocks.is_empty() and not taps.is_empty()
  proved require is_performance(knocks) and is_performance(taps)
  claim never panics
  claim terminates
  claim result.placed.size == taps.size and result.pairs.size <= knocks.size
  claim every pair in result.pairs { pair.knock < knocks.size }
  claim result.is_placing_of(knocks, taps)

  search(knocks, taps, none)
}

// The best alignment that leaves a knock unmatched, even if matching them all would cost less.
pub fn align_with_slips(knocks: [Int], taps: [Int]) -> Alignment {
  require 2 <= knocks.size == taps.size
  proved require is_performance(knocks) and is_performance(taps)
  claim never panics
  claim terminates
  claim result.placed.size == taps.size and result.pairs.size < knocks.size
  claim every pair in result.pairs { pair.knock < knocks.size }
  claim result.is_placing_of(knocks, taps)

  best = align(knocks, taps)
  if best.pairs.size < knocks.size { return best }
  candidates = List.filled_by(knocks.size, knock => search(knocks, taps, knock))
  candidates.min_by(candidate => candidate.cost(knocks)) else panic("there are no knocks")
}

// Matches each tap with its own knock, however far apart they are.
pub fn align_in_order(knocks: [Int], taps: [Int]) -> Alignment {
  require 2 <= knocks.size == taps.size
  proved require is_performance(knocks) and is_performance(taps)
  claim never panics
  claim result.placed.size == taps.size == result.pairs.size
  claim every pair in result.pairs { pair.knock < knocks.size }
  claim result.is_placing_of(knocks, taps)

  pairs = List.filled_by(taps.size, i => Pair { knock: i, tap: i })
  Alignment { pairs, placed: place(knocks, taps, pairs[0], pairs[pairs.size - 1]) }
}

// The same matches, with the taps placed on the clock of these knocks.
pub fn Alignment.placed_on(self, knocks: [Int], taps: [Int]) -> Alignment {
  proved require is_performance(knocks) and is_performance(taps) and taps.size == @placed.size
  proved require every pair in @pairs { pair.knock < knocks.size }
  claim never panics
  claim result.pairs == @pairs and result.is_placing_of(knocks, taps)

  (first, last) = (@first(), @last())
  placed = if first == last {
    taps.map(_ => knocks[first.knock])
  } else {
    place(knocks, taps, first, last)
  }

  Alignment { pairs: @pairs, placed }
}

// The best alignment in which no tap is matched with the `dropped` knock, if one is given.
fn search(knocks: [Int], taps: [Int], dropped: Size?) -> Alignment {
  require not knocks.is_empty() and not taps.is_empty()
  proved require is_performance(knocks) and is_performance(taps)
  claim never panics
  claim terminates
  claim result.placed.size == taps.size and result.pairs.size <= knocks.size
  claim every pair in result.pairs { pair.knock < knocks.size }
  claim result.is_placing_of(knocks, taps)
  claim if dropped is some(knock) and knock < knocks.size {
    result.pairs.size < max(knocks.size, 2)
  }

  // A lone tap has no speed, and is taken to answer the first knock.
  var best = Alignment { pairs: [Pair { knock: 0, tap: 0 }], placed: taps.map(_ => knocks[0]) }
  var lowest = Int.max_value()
  for (first, last) in possible_ends(knocks.size, taps.size) {
    if dropped == first.knock or dropped == last.knock { continue }
    candidate = align_between(knocks, taps, first, last, dropped)
    price = candidate.cost(knocks)
    if price < lowest { (best, lowest) = (candidate, price) }
  }

  best
}

fn possible_ends(knock_count: Size, tap_count: Size) -> List<(Pair, Pair)> {
  proved require 1 <= knock_count <= max_taps and 1 <= tap_count <= max_taps
  claim never panics
  claim every (first, last) in result {
    first.knock < last.knock < knock_count and first.tap < last.tap < tap_count
  }

  pairs =
    List.filled_by(knock_count * tap_count, i => Pair { knock: i / tap_count, tap: i % tap_count })
  pairs.flat_map(first => {
    pairs
      .filter(last => first.knock < last.knock and first.tap < last.tap)
      .map(last => (first, last))
  })
}

fn Alignment.cost(self, knocks: [Int]) -> Int {
  proved require is_performance(knocks) and every pair in @pairs { pair.knock < knocks.size }
  claim never panics

  slips = knocks.size + @placed.size - 2 * @pairs.size
  slips * slip_cost + @pairs.sum(pair => (@placed[pair.tap] - knocks[pair.knock]).abs())
}

// The best alignment that begins with `first` and ends with `last`.
fn align_between(knocks: [Int], taps: [Int], first: Pair, last: Pair, dropped: Size?) -> Alignment {
  require first.knock < last.knock < knocks.size and first.tap < last.tap < taps.size
  require dropped != first.knock and dropped != last.knock
  proved require is_performance(knocks) and is_performance(taps)
  claim never panics
  claim result.placed.size == taps.size and result.pairs.size <= knocks.size
  claim every pair in result.pairs { pair.knock < knocks.size }
  claim result.is_placing_of(knocks, taps)
  claim if dropped is some(knock) and knock < knocks.size { result.pairs.size < knocks.size }

  placed = place(knocks, taps, first, last)
  costs = remaining_costs(knocks[..last.knock], placed[..last.tap], dropped)

  var pairs: List<Pair> = [first]
  var knock = first.knock + 1, tap = first.tap + 1
  while knock < last.knock and tap < last.tap {
    // The pairs stay in order because the walk never turns back to a knock or a tap.
    invariant is_in_order(pairs) and pairs.size <= min(knock, tap)
    invariant every pair in pairs { pair.knock < knock and pair.tap < tap }
    invariant pairs.first() == first
    invariant if dropped is some(passed) and passed < knock { pairs.size < knock }

    if dropped != knock
        and costs[knock][tap] == costs[knock + 1][tap + 1] + (placed[tap] - knocks[knock]).abs() {
      pairs.push(Pair { knock, tap })
      knock += 1
      tap += 1
    } else if costs[knock][tap] == costs[knock + 1][tap] + slip_cost {
      knock += 1
    } else {
      tap += 1
    }
  }

  pairs.push(last)
  Alignment { pairs, placed }
}

// Each tap's time, at the speed that puts the taps of `first` and `last` on their knocks.
fn place(knocks: [Int], taps: [Int], first: Pair, last: Pair) -> List<Int> {
  (start, origin) = (knocks[first.knock], taps[first.tap])
  (heard_span, tapped_span) = (knocks[last.knock] - start, taps[last.tap] - origin)
  taps.map(tap => start + divide_rounded((tap - origin) * heard_span, tapped_span))
}

// Entry [k][t] is the least that it costs to line up knocks[k..] with taps[t..].
fn remaining_costs(knocks: [Int], taps: [Int], dropped: Size?) -> List<List<Int>> {
  proved require knocks.size <= max_taps and taps.size <= max_taps
  proved require knocks.all(time => time.abs() <= farthest)
    and taps.all(time => time.abs() <= farthest)
  claim never panics
  claim is_table(result, knocks.size, taps.size)

  var costs = List.filled(knocks.size + 1, List.filled(taps.size + 1, 0))
  for k in reverse 0..=knocks.size {
    // Each row is worked out from the one below it, which is within its bounds already.
    invariant is_table(costs, knocks.size, taps.size)

    for t in reverse 0..=taps.size {
      // Each entry that's written keeps to its bound, so adding to it can't overflow.
      invariant is_table(costs, knocks.size, taps.size)

      costs[k][t] = if k == knocks.size or t == taps.size {
        (knocks.size - k + taps.size - t) * slip_cost
      } else {
        matched = costs[k + 1][t + 1] + (taps[t] - knocks[k]).abs()
        slipped = min(costs[k + 1][t], costs[k][t + 1]) + slip_cost
        if dropped == k { slipped } else { min(matched, slipped) }
      }
    }
  }

  costs
}

// No entry costs more than leaving everything that's left unmatched.
spec fn is_table(costs: [List<Int>], knock_count: Int, tap_count: Int) -> Bool {
  costs.size == knock_count + 1 and every k in 0..=knock_count {
    costs[k].size == tap_count + 1 and every t in 0..=tap_count {
      0 <= costs[k][t] <= (knock_count - k + tap_count - t) * slip_cost
    }
  }
}
