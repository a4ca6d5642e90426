// The phrases that the woodpecker can drum, and how it picks the next one.
import ./patterns { patterns }
import ./rhythm { Rhythm, square, whole }
import ./taps { is_performance }

// The woodpecker drums its three gaps once, or twice over without a break.
pub table Length | rounds: Int | label: Str {
  once           | 1           | "4 knocks"
  twice          | 2           | "7 knocks"
}

// One round of three gaps usually lasts 1.68 seconds.
pub table Pace | ms_per_part: Int | label: Str {
  usual        | 2                | "Usual"
  slow         | 4                | "Slow"
}

// A new phrase is crooked, but an echo's may be anywhere on the map.
pub data Phrase { rhythm: Rhythm, length: Length, pace: Pace = :usual } where rhythm.is_on_map()

pub fn Phrase.at(self, pace: Pace) -> Phrase { Phrase { ..self, pace } }

// A new phrase keeps at least this far from every familiar pattern.
const clearance = 36

// The woodpecker's rhythms lie on a grid, this many parts apart.
const grid_step = 10

// Whether a rhythm lies between the familiar patterns. That means that it's clear of them all, and
// that no gap is shorter or longer than any of theirs, which run from a sixth to three fifths.
pub fn is_between(rhythm: Rhythm) -> Bool {
  claim never panics

  rhythm.shares().all(share => whole / 6 <= share <= whole * 3 / 5)
    and patterns.all(pattern => rhythm.squared_distance(pattern.rhythm) >= square(clearance))
}

// Every rhythm that the woodpecker may drum as a new phrase.
pub const repertoire: List<Rhythm> = grid().filter(rhythm => is_between(rhythm))

// No new phrase is already close to a familiar pattern.
pub proof fn repertoire_is_uneven() {
  claim every i in 0..repertoire.size { is_between(repertoire[i]) }
  claim every rhythm in repertoire {
    every pattern in patterns { rhythm.squared_distance(pattern.rhythm) >= 36 * 36 }
  }
}

fn grid() -> List<Rhythm> {
  var points = List<Rhythm>()
  for first in 0..=whole by grid_step {
    for second in 0..=whole - first by grid_step {
      points.push(Rhythm { first, second, third: whole - first - second })
    }
  }

  points
}

// When each knock falls, in milliseconds from the first.
pub fn knock_times(rhythm: Rhythm, length: Length, pace: Pace = :usual) -> List<Int> {
  claim result.size == 3 * length.rounds + 1 and result[0] == 0
  claim every i in 1..result.size {
    result[i] - result[i - 1] == rhythm.shares()[(i - 1) % 3] * pace.ms_per_part
  }

  var times: List<Int> = [0]
  for round in 0..length.rounds {
    for part in [rhythm.first, rhythm.first + rhythm.second, whole] {
      times.push((round * whole + part) * pace.ms_per_part)
    }
  }

  times
}

pub fn Phrase.knocks(self) -> List<Int> {
  claim result.size == @knock_count() and is_performance(result)

  // What's drummed is the rhythm that the answer's arrow will start from.
  claim every i in 1..result.size {
    result[i] - result[i - 1]
      == (if @pace == :slow { 4 } else { 2 }) * @rhythm.shares()[(i - 1) % 3]
  }

  knock_times(@rhythm, @length, @pace)
}

// On Slow, the woodpecker drums the same rhythm with every gap exactly twice as long.
pub proof fn slow_doubles_every_gap(phrase: Phrase) {
  spec usual = phrase.at(:usual).knocks()
  spec slow = phrase.at(:slow).knocks()
  claim every pace: Pace { phrase.at(pace).rhythm == phrase.rhythm }
  claim slow.size == usual.size == phrase.knock_count()
  claim every i in 1..slow.size { slow[i] - slow[i - 1] == 2 * (usual[i] - usual[i - 1]) }
}

pub fn Phrase.knock_count(self) -> Int { 3 * @length.rounds + 1 }

// How empty the map is around a rhythm: the squared distance to the nearest one that's been heard.
pub fn room_around(rhythm: Rhythm, heard: [Rhythm]) -> Int {
  claim every other in heard { result <= rhythm.squared_distance(other) }
  claim heard.is_empty() or any other in heard { result == rhythm.squared_distance(other) }

  heard.map(other => rhythm.squared_distance(other)).min() else 0
}

// The candidate that's farthest from all that have been heard. `luck` chooses among any that tie.
fn emptiest(candidates: [Rhythm], heard: [Rhythm], luck: Size) -> Rhythm {
  require not candidates.is_empty()
  claim never panics
  claim candidates.has(result)
  claim every other in candidates { room_around(other, heard) <= room_around(result, heard) }

  most = candidates.map(rhythm => room_around(rhythm, heard)).max() else panic("no candidates")
  tied = candidates.filter(rhythm => room_around(rhythm, heard) == most)
  tied[luck % tied.size]
}

// The phrase to drum next, given the rhythms that the map's arrows already start from.
pub fn probe(heard: [Rhythm], length: Length, luck: Size) -> Phrase {
  claim never panics
  claim result.length == length and repertoire.has(result.rhythm)
  claim every other in repertoire {
    room_around(other, heard) <= room_around(result.rhythm, heard)
  }

  // A rhythm is never drummed again while there's another that hasn't been heard.
  claim if heard.has(result.rhythm) {
    every other in repertoire { heard.has(other) }
  }

  // A Phrase needs a rhythm that's on the map.
  prove every rhythm in repertoire { rhythm.is_on_map() }
  Phrase { rhythm: emptiest(repertoire, heard, luck), length }
}
