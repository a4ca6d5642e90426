import ./answer { Answer }
import ./chart { Arrow }
import ./echo { Echo }
import ./model { times_of }
import ./rhythm { Rhythm }
import ./taps { Taps }

// The rhythm whose first two gaps have these parts of 840.
pub fn shares(first: Int, second: Int) -> Rhythm {
  Rhythm { first, second, third: 840 - first - second }
}

pub fn taps_at(times: [Int]) -> Taps {
  var taps = Taps()
  for time in times[1..] { expect taps.add(time - times[0]) }
  taps
}

// Generates any rhythm that's on the map, with its edges and corners well represented.
pub type Spare = Int where 0 <= it <= 588

pub fn on_map(cuts: [Spare; 2]) -> Rhythm {
  (early, late) = (min(cuts[0], cuts[1]), max(cuts[0], cuts[1]))
  shares(84 + early, 84 + late - early)
}

// Two sets of gaps, in milliseconds. The first is the march, and the second is a phrase near it.
pub const even = [560, 560, 560]
pub const crooked = [640, 520, 520]

// It was heard as `crooked` and tapped as `even`, so it points at the march and lands on it.
pub const marched = Arrow { heard: shares(320, 260), tapped: shares(280, 280), score: 81 }

// It was heard as 780, 440, 460 and tapped as 720, 480, 480, which is exactly the aksak.
pub const arrow_s = Arrow { heard: shares(390, 220), tapped: shares(360, 240), score: 86 }

// The echo of an arrow, after some answers whose gaps are in milliseconds.
pub fn echo_of(arrow: Arrow, answers: [[Int; 3]]) -> Echo {
  var echo = Echo.begin(arrow) else panic("the arrow has no echo")
  for gaps in answers {
    echo.hear(Answer(echo.phrase(:once), taps_at(times_of(gaps))))
  }

  echo
}
