// Judges a finished answer, by putting together its matching, its score and the rhythm that it had.
import ./alignment { Alignment }
import ./matching {
  has_doubled_tap, long_gaps_stay_on_map, match_up, plays_one_rhythm, speed_keeps_doubled_taps,
}
import ./patterns { Pattern, is_right_credit, moved_toward }
import ./phrase { Pace, Phrase }
import ./rhythm { Rhythm, divide_rounded }
import ./score { Score, is_right_score, score_of }
import ./tapped_rhythm { is_rhythm_of, rhythm_of, shape_keeps_rhythm }
import ./taps { Taps, is_rescaled, shape_length, speed_keeps_shape }

// The taps are lined up and scored at the usual pace, whichever the phrase was drummed at.
pub type Answer {
  pub readonly phrase: Phrase,
  pub readonly taps: Taps,
  pub readonly alignment: Alignment,
  pub readonly score: Score,
  pub readonly tapped: Rhythm?,
}
  claim @alignment.placed.size == @taps.count()
  // Every match is between one of this phrase's knocks and one of these taps.
  claim every pair in @alignment.pairs {
    pair.knock < @phrase.knock_count() and pair.tap < @taps.count()
  }
  // An answer has a rhythm just when it has the right number of taps, and they all match.
  claim (@tapped is not none) == (@taps.count() == @phrase.knock_count() == @alignment.pairs.size)
  claim if @tapped is some(tapped) { is_rhythm_of(tapped, @taps.times) }
  // Nobody is told that they slipped for playing another rhythm, however far it is from the phrase.
  claim if @taps.count() == @phrase.knock_count() and plays_one_rhythm(@taps.times) {
    @tapped is not none
  }
  // An answer with a doubled tap is never complete.
  claim if has_doubled_tap(@phrase, @taps) { @tapped is none }
  // No answer ends beyond the map's edge, unless that gap was under a fifth in the phrase already.
  claim if @tapped is some(tapped) {
    every gap in 0..3 {
      10 * tapped.shares()[gap] >= 840 or 5 * @phrase.rhythm.shares()[gap] < 840
    }
  }

pub fn Answer.new(phrase: Phrase, taps: Taps) -> Answer {
  // Any taps at all can be judged.
  claim never panics
  claim terminates
  claim result.phrase == phrase and result.taps == taps
  claim result.alignment.is_placing_of(phrase.at(:usual).knocks(), taps.shape())
  claim is_right_score(result.score, result.alignment, phrase.at(:usual).knocks())

  // Nobody gets full marks for an answer with a slip in it.
  claim if result.score == 100 { result.tapped is not none }

  (knocks, shape) = (phrase.at(:usual).knocks(), taps.shape())
  lined_up = match_up(phrase, taps)
  is_complete = shape.size == knocks.size == lined_up.pairs.size
  tapped: Rhythm? = if is_complete { rhythm_of(shape) } else { none }
  prove if is_complete { shape[shape.size - 1] == shape_length }
  proof if tapped is some(found) {
    shape_keeps_rhythm(found, taps)
    long_gaps_stay_on_map(phrase, taps)
  }

  Answer { phrase, taps, alignment: lined_up, score: score_of(lined_up, knocks), tapped }
}

pub fn Answer.pull(self) -> Pattern? {
  claim if @tapped is some(tapped) {
    is_right_credit(result, @phrase.rhythm, tapped)
  } else {
    result is none
  }

  claim if result is some(pattern) {
    @tapped is some(tapped) and moved_toward(pattern, @phrase.rhythm, tapped)
  }

  patterns.pull(@phrase.rhythm, try @tapped)
}

pub fn Answer.dropped_count(self) -> Int { @phrase.knock_count() - @alignment.pairs.size }
pub fn Answer.extra_count(self) -> Int { @taps.count() - @alignment.pairs.size }

// The same matches, on the clock of the phrase as it was drummed.
pub fn Answer.as_drummed(self) -> Alignment {
  claim never panics
  claim result.pairs == @alignment.pairs and result.is_placing_of(@phrase.knocks(), @taps.shape())

  @alignment.placed_on(@phrase.knocks(), @taps.shape())
}

// The player's speed as a percentage of the woodpecker's. A lone tap has none.
pub fn Answer.speed_percent(self) -> Int? {
  claim never panics

  (first, last, knocks) = (@alignment.first(), @alignment.last(), @phrase.knocks())
  if first == last { return none }
  heard_ms = knocks[last.knock] - knocks[first.knock]
  divide_rounded(100 * heard_ms, @taps.times[last.tap] - @taps.times[first.tap])
}

// Playing the whole phrase faster or slower changes neither its score nor its place on the map.
pub proof fn speed_is_ignored(phrase: Phrase, taps: Taps, other: Taps, from: Int, to: Int) {
  require is_rescaled(taps, other, from, to)

  spec a = Answer(phrase, taps)
  spec b = Answer(phrase, other)
  claim a.score == b.score and a.alignment == b.alignment and a.tapped == b.tapped

  speed_keeps_shape(taps, other, from, to)
  speed_keeps_doubled_taps(phrase, taps, other, from, to)
}

// Nor does the pace that the woodpecker drummed it at.
pub proof fn pace_is_ignored(phrase: Phrase, taps: Taps, pace: Pace) {
  spec a = Answer(phrase, taps)
  spec b = Answer(phrase.at(pace), taps)
  claim a.score == b.score and a.alignment == b.alignment and a.tapped == b.tapped
  claim a.pull() == b.pull()
}
