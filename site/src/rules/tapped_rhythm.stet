// The rhythm that a complete answer played, which is where its arrow ends.
import ./rhythm { Rhythm, whole }
import ./taps { Taps, is_performance, shape_length }

// If the three gaps come round twice, each is added to its repeat.
pub fn rhythm_of(times: [Int]) -> Rhythm {
  proved require is_performance(times) and times.size is 4 | 7
  claim never panics
  claim every gap in 0..3 {
    (result.shares()[gap] * times[times.size - 1] - time_in(gap, times) * whole).abs()
      <= times[times.size - 1]
  }

  // Rounding never takes a gap under a tenth.
  claim every gap in 0..3 {
    10 * time_in(gap, times) < times[times.size - 1] or 10 * result.shares()[gap] >= whole
  }

  var gaps = [0, 0, 0]
  for i in 1..times.size {
    invariant gaps[0] >= 0 and gaps[1] >= 0 and gaps[2] >= 0
    invariant gaps[0] + gaps[1] + gaps[2] == times[i - 1]
    invariant every gap in 0..3 {
      gaps[gap]
        == (if i > gap + 1 { times[gap + 1] - times[gap] } else { 0 })
          + (if i > gap + 4 { times[gap + 4] - times[gap + 3] } else { 0 })
    }

    gaps[(i - 1) % 3] += times[i] - times[i - 1]
  }

  Rhythm.of_gaps(gaps[0], gaps[1], gaps[2])
}

// Whether each share is its gap's share of the time, to within a hundredth more than one part.
pub spec fn is_rhythm_of(tapped: Rhythm, times: [Int]) -> Bool {
  length = times.last() else 0
  every gap in 0..3 {
    100 * (tapped.shares()[gap] * length - time_in(gap, times) * whole).abs() <= 101 * length
  }
}

// The time that's spent in one of the three gaps, over one round or two.
pub spec fn time_in(gap: Int, times: [Int]) -> Int {
  require 0 <= gap < 3

  match times {
    [a, b, c, d] => [b - a, c - b, d - c][gap]
    [a, b, c, d, e, f, g] => [b - a + e - d, c - b + f - e, d - c + g - f][gap]
    else => 0
  }
}

// A shape is so finely cut that its rounding hardly moves a rhythm.
pub proof fn shape_keeps_rhythm(tapped: Rhythm, taps: Taps) {
  require taps.count() is 4 | 7
  require every gap in 0..3 {
    (tapped.shares()[gap] * shape_length - time_in(gap, taps.shape()) * whole).abs() <= shape_length
  }

  claim is_rhythm_of(tapped, taps.times)

  prove every gap in 0..3 {
    (time_in(gap, taps.shape()) * taps.length_ms() - time_in(gap, taps.times) * shape_length).abs()
      <= 2 * taps.length_ms()
  }
}
