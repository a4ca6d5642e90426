import json
import ./answer { Answer }
import ./chart { Arrow }
import ./echo { Echo }
import ./model { times_of }
import ./rhythm { Rhythm }
import ./taps { Taps }

// The rhythm whose first two gaps have these parts of 840.
pub fn shares(first: Int, second: Int) -> Rhythm {
  Rhythm { first, second, third: 840 - first - second }
}

pub fn taps_at(times: [Int]) -> Taps {
  var taps = Taps()
  for time in times[1..] { expect taps.add(time - times[0]) }
  taps
}

// Generates any rhythm that's on the map, with its edges and corners well represented.
pub type Spare = Int where 0 <= it <= 588

pub fn on_map(cuts: [Spare; 2]) -> Rhythm {
  (early, late) = (min(cuts[0], cuts[1]), max(cuts[0], cuts[1]))
  shares(84 + early, 84 + late - early)
}

// Two sets of gaps, in milliseconds. The first is the march, and the second is a phrase near it.
pub const even = [560, 560, 560]
pub const crooked = [640, 520, 520]

// It was heard as `crooked` and tapped as `even`, so it points at the march and lands on it.
pub const marched = Arrow { heard: shares(320, 260), tapped: shares(280, 280), score: 81 }

// It was heard as 780, 440, 460 and tapped as 720, 480, 480, which is exactly the aksak.
pub const arrow_s = Arrow { heard: shares(390, 220), tapped: shares(360, 240), score: 86 }

// The first three are pulled to 1:1:2, 1:1:2 and 2:1:1, the fourth to 1:1:1, and the last to
// nothing.
pub const five_arrows: List<Arrow> = [
  Arrow { heard: shares(180, 240), tapped: shares(210, 210), score: 86 },
  Arrow { heard: shares(240, 180), tapped: shares(215, 205), score: 88 },
  Arrow { heard: shares(420, 180), tapped: shares(420, 210), score: 86 },
  Arrow { heard: shares(250, 300), tapped: shares(280, 280), score: 85 },
  Arrow { heard: shares(184, 240), tapped: shares(34, 300), score: 28 },
]

// The echo of an arrow, after some answers whose gaps are in milliseconds.
pub fn echo_of(arrow: Arrow, answers: [[Int; 3]]) -> Echo {
  var echo = Echo.begin(arrow) else panic("the arrow has no echo")
  for gaps in answers {
    echo.hear(Answer(echo.phrase(:once), taps_at(times_of(gaps))))
  }

  echo
}

// A saved echo of S that flew off by a doubled tap, which none can do any longer.
fn flown_echo(answers: List<Rhythm>) -> Echo {
  json.decode<Echo>(json.fill(`{"arrow":?,"answers":?}`, arrow_s, answers))
}

// Three echoes of S. The first settles, the second flies off, and the third doesn't settle.
pub fn three_echoes() -> List<Echo> {
  [
    echo_of(arrow_s, [[660, 510, 510], [596, 542, 542], even]),
    flown_echo([shares(184, 240), shares(34, 300)]),
    echo_of(arrow_s, [[600, 540, 540], even, [840, 420, 420], [420, 840, 420], crooked, even]),
  ]
}
