import ./rhythm { Rhythm }
import ./taps { Taps }

// The rhythm whose first two gaps have these parts of 840.
pub fn shares(first: Int, second: Int) -> Rhythm {
  Rhythm { first, second, third: 840 - first - second }
}

pub fn taps_at(times: [Int]) -> Taps {
  var taps = Taps()
  for time in times[1..] { expect taps.add(time - times[0]) }
  taps
}
