import ./rules/helpers { shares, taps_at }
import ./rules/model { gaps_of }
import ./rules/phrase { Length, Phrase, repertoire }
import ./rules/taps { Taps }

test "every stroke is on the timeline, and both lanes keep their places" (
  choice: u16,
  length: Length,
  gaps: List<u16>,
) {
  var tapped = Taps()
  for gap in gaps { _ = tapped.add(tapped.length_ms() + gap) }
  answer = Answer(Phrase { rhythm: repertoire[choice % repertoire.size], length }, tapped)
  laid_out = Timeline(answer)
  times = laid_out.knocks + laid_out.taps + laid_out.tidy
  expect times.min() == 0 and times.max() == laid_out.length_ms
  expect gaps_of(laid_out.knocks) == gaps_of(answer.phrase.knocks())
  expect laid_out.taps.map(time => time - laid_out.knocks[0]) == answer.alignment.placed
}

test "a slow phrase's timeline is the usual one at twice the length, to the millisecond" (
  choice: u16,
  length: Length,
  gaps: List<u16>,
) {
  var tapped = Taps()
  for gap in gaps { _ = tapped.add(tapped.length_ms() + gap) }
  phrase = Phrase { rhythm: repertoire[choice % repertoire.size], length }
  (usual, slow) = (Timeline(Answer(phrase, tapped)), Timeline(Answer(phrase.at(:slow), tapped)))
  expect gaps_of(slow.knocks) == gaps_of(usual.knocks).map(gap => 2 * gap)
  expect slow.tidy == usual.tidy.map(time => 2 * time) and slow.taps.size == usual.taps.size
  for i, time in slow.taps {
    expect (time - slow.knocks[0] - 2 * (usual.taps[i] - usual.knocks[0])).abs() <= 1
  }

  times = slow.knocks + slow.taps + slow.tidy
  expect times.min() == 0 and times.max() == slow.length_ms
}

test "an answer at a slow phrase's speed keeps its own milliseconds, even the odd ones" {
  phrase = Phrase { rhythm: shares(320, 260), length: :once, pace: :slow }
  expect Timeline(Answer(phrase, taps_at([0, 1121, 2243, 3360]))).taps == [0, 1121, 2243, 3360]
}

test "a long phrase's pattern comes round twice" {
  taps = taps_at([0, 410, 840, 1680, 2090, 2520, 3360])
  answer = Answer(Phrase { rhythm: shares(180, 240), length: :twice }, taps)
  expect Timeline(answer).tidy == [0, 420, 840, 1680, 2100, 2520, 3360]
}
