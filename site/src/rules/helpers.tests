import ./rhythm { Rhythm }
import ./taps { Taps }

// The rhythm whose first two gaps have these parts of 840.
pub fn shares(first: Int, second: Int) -> Rhythm {
  Rhythm { first, second, third: 840 - first - second }
}

pub fn taps_at(times: [Int]) -> Taps {
  var taps = Taps()
  for time in times[1..] { expect taps.add(time - times[0]) }
  taps
}

// Generates any rhythm that's on the map, with its edges and corners well represented.
pub type Spare = Int where 0 <= it <= 588

pub fn on_map(cuts: [Spare; 2]) -> Rhythm {
  (early, late) = (min(cuts[0], cuts[1]), max(cuts[0], cuts[1]))
  shares(84 + early, 84 + late - early)
}
