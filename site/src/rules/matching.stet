// Decides how an answer's taps are matched with a phrase's knocks. alignment.stet does the search.
import ./alignment { Alignment, align, align_in_order, align_with_slips }
import ./phrase { Length, Phrase }
import ./rhythm { Share, whole }
import ./tapped_rhythm { time_in }
import ./taps { Taps, is_performance, is_rescaled, shape_length }

// The taps are matched at the usual pace, whichever the phrase was drummed at.
pub fn match_up(phrase: Phrase, taps: Taps) -> Alignment {
  claim never panics
  claim if has_doubled_tap(phrase, taps) { result.pairs.size < phrase.knock_count() }
  claim if taps.count() == phrase.knock_count() and plays_one_rhythm(taps.times) {
    result.pairs.size == phrase.knock_count()
  }

  (knocks, shape) = (phrase.at(:usual).knocks(), taps.shape())
  proof if shape.size == knocks.size and plays_one_rhythm(taps.times) {
    one_rhythm_is_steady(taps, phrase.length)
  }

  if has_doubled_tap(phrase, taps) {
    align_with_slips(knocks, shape)
  } else if shape.size == knocks.size and is_steady(shape, phrase.length) {
    align_in_order(knocks, shape)
  } else {
    align(knocks, shape)
  }
}

// Whether there's a tap for each knock, but one of them is a bounce. This goes by the times
// themselves, since a shape's rounding could put a gap of exactly half under it.
pub fn has_doubled_tap(phrase: Phrase, taps: Taps) -> Bool {
  claim never panics

  if taps.count() != phrase.knock_count() { return false }
  List.filled_by(taps.count() - 1, i => i).any(i => {
    gap_at(i, taps.times, phrase.length).is_bounce(phrase.rhythm.shares()[i % 3])
  })
}

// Whether the right number of taps show no sign of a slip, whatever the phrase was. An extra tap
// tends to leave a very short gap, and a slip puts the second round out of step with the first.
fn is_steady(times: [Int], length: Length) -> Bool {
  proved require is_performance(times) and times.size == 3 * length.rounds + 1
  claim never panics

  gaps = List.filled_by(times.size - 1, i => gap_at(i, times, length))
  if gaps.any(gap => gap.is_under_a_tenth()) { return false }
  length == :once or [0, 1, 2].all(i => are_within_two_thirds(gaps[i].time, gaps[i + 3].time))
}

// A gap lasts `time / round` of a round. The fraction is kept whole, so that each limit is exact.
data Gap { time: Int, round: Int }

fn gap_at(i: Size, times: [Int], length: Length) -> Gap {
  Gap { time: (times[i + 1] - times[i]) * length.rounds, round: times[times.size - 1] }
}

fn Gap.is_under_a_tenth(self) -> Bool { 10 * @time < @round }
fn Gap.is_under_half_of(self, heard: Share) -> Bool { 2 * @time * whole < heard * @round }

// `heard` is the phrase's gap in the same place.
fn Gap.is_bounce(self, heard: Share) -> Bool { @is_under_a_tenth() and @is_under_half_of(heard) }

// Whether neither is over two thirds longer than the other.
fn are_within_two_thirds(one: Int, other: Int) -> Bool {
  3 * (one - other).abs() <= 2 * min(one, other)
}

// The rest of this file is only for the proofs.

// Whether some taps play three gaps, once or twice alike, with none under a ninth of the three.
pub spec fn plays_one_rhythm(times: [Int]) -> Bool {
  match times {
    [a, b, c, d] => 9 * min(b - a, min(c - b, d - c)) >= d - a
    [a, b, c, d, e, f, g] => {
      9 * min(b - a, min(c - b, d - c)) >= d - a
        and e - d == b - a
        and f - e == c - b
        and g - f == d - c
    }
    else => false
  }
}

// A shape's rounding is too fine to make one rhythm look unsteady.
proof fn one_rhythm_is_steady(taps: Taps, length: Length) {
  require plays_one_rhythm(taps.times) and taps.count() == 3 * length.rounds + 1
  claim is_steady(taps.shape(), length)

  (times, shape, total) = (taps.times, taps.shape(), taps.length_ms())

  // Each of the shape's gaps is less than 1 away from the exact one.
  prove every i in 1..times.size {
    ((shape[i] - shape[i - 1]) * total - (times[i] - times[i - 1]) * shape_length).abs() < total
  }

  prove shape[shape.size - 1] == shape_length
  if times.size == 7 {
    prove every i in 1..7 { shape[i] - shape[i - 1] >= 50_000 }
    prove every i in 1..4 {
      ((shape[i] - shape[i - 1]) - (shape[i + 3] - shape[i + 2])).abs() <= 1
    } by {
      roundings_agree(
        shape[i] - shape[i - 1],
        shape[i + 3] - shape[i + 2],
        (times[i] - times[i - 1]) * shape_length,
        total,
      )
    }
  }
}

// Two roundings of the same fraction differ by at most 1.
proof fn roundings_agree(one: Int, other: Int, amount: Int, divisor: Int) {
  require (one * divisor - amount).abs() < divisor and (other * divisor - amount).abs() < divisor
  claim (one - other).abs() <= 1
}

// Half of a fifth is a tenth, so only a doubled tap can take such a gap off the map.
pub proof fn long_gaps_stay_on_map(phrase: Phrase, taps: Taps) {
  require taps.count() == phrase.knock_count() and not has_doubled_tap(phrase, taps)
  claim every gap in 0..3 {
    5 * phrase.rhythm.shares()[gap] < whole or 10 * time_in(gap, taps.shape()) >= shape_length
  }

  (times, shape, rounds) = (taps.times, taps.shape(), phrase.length.rounds)
  prove every i in 0..times.size - 1 {
    5 * phrase.rhythm.shares()[i % 3] < whole
      or 10 * rounds * (times[i + 1] - times[i]) >= taps.length_ms()
  }

  prove every i in 0..times.size - 1 {
    (shape[i + 1] - shape[i] + 1) * taps.length_ms() > (times[i + 1] - times[i]) * shape_length
  }

  prove every i in 0..times.size - 1 {
    5 * phrase.rhythm.shares()[i % 3] < whole
      or 10 * rounds * (shape[i + 1] - shape[i]) >= shape_length
  }
}

pub proof fn speed_keeps_doubled_taps(phrase: Phrase, taps: Taps, other: Taps, from: Int, to: Int) {
  require is_rescaled(taps, other, from, to)
  claim has_doubled_tap(phrase, other) == has_doubled_tap(phrase, taps)

  if taps.count() == phrase.knock_count() {
    prove every i in 0..taps.count() - 1 {
      heard = phrase.rhythm.shares()[i % 3]
      gap_at(i, taps.times, phrase.length).is_bounce(heard)
        == gap_at(i, other.times, phrase.length).is_bounce(heard)
    } by {
      speed_keeps_bounce(
        gap_at(i, taps.times, phrase.length),
        gap_at(i, other.times, phrase.length),
        phrase.rhythm.shares()[i % 3],
        from,
        to,
      )
    }
  }
}

proof fn speed_keeps_bounce(gap: Gap, other: Gap, heard: Share, from: Int, to: Int) {
  require from > 0 and to > 0
  require other.time * from == gap.time * to and other.round * from == gap.round * to
  claim gap.is_bounce(heard) == other.is_bounce(heard)

  // The margin by which a gap is under a tenth is scaled too, so it keeps its sign.
  prove (10 * other.time - other.round) * from == (10 * gap.time - gap.round) * to

  // So is the margin by which it's under half.
  prove (2 * other.time * whole - heard * other.round) * from
    == (2 * gap.time * whole - heard * gap.round) * to
}
