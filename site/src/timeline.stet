// An answer laid out at the pace that its phrase was drummed, for drawing it and playing it back.
import ./rules/answer { Answer }
import ./rules/phrase { knock_times }
import ./sound/playback { Part, Pass }
import ./sound/strokes { strokes_of }

// Times on a clock that starts with the first sound, which may be an extra tap. `tidy` is the
// pattern that pulled the answer in, and is empty if none did.
pub data Timeline { knocks: List<Int>, taps: List<Int>, tidy: List<Int>, length_ms: Int }

pub fn Timeline.new(answer: Answer) -> Timeline {
  claim never panics

  // A review has the knocks that were drummed, and the taps on their clock.
  claim result.knocks.map(time => time - result.knocks[0]) == answer.phrase.knocks()
  claim result.taps.map(time => time - result.knocks[0]) == answer.as_drummed().placed

  placed = answer.as_drummed().placed
  shift = max(-placed[0], 0)
  knocks = answer.phrase.knocks().map(time => time + shift)
  taps = placed.map(time => time + shift)
  tidy = if answer.pull() is some(pattern) {
    knock_times(pattern.rhythm, answer.phrase.length, answer.phrase.pace)
  } else {
    []
  }

  Timeline { knocks, taps, tidy, length_ms: max(knocks[knocks.size - 1], taps[taps.size - 1]) }
}

pub fn Timeline.pass(self, part: Part) -> Pass {
  (heard, tapped) = (strokes_of(:woodpecker, @knocks), strokes_of(:you, @taps))
  Pass {
    cue: :part(part),
    strokes: match part {
      :woodpecker => heard
      :you => tapped
      :together => heard + tapped
      :pattern => strokes_of(:pattern, @tidy)
    },
  }
}
