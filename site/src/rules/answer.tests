import ./helpers { shares, taps_at }
import ./phrase { Length, repertoire }

// The knocks fall at 0, 360, 840 and 1680, and then at 2040, 2520 and 3360.
fn answer(times: [Int], length: Length = :once) -> Answer {
  Answer(Phrase { rhythm: shares(180, 240), length }, taps_at(times))
}

test "a tidied answer loses two points for each hundredth that it's out" {
  // Two gaps are each 60 ms out, and 120 of 1680 is 7.1 hundredths.
  tidied = answer([0, 420, 840, 1680])
  expect tidied.score == 86 and tidied.tapped == shares(210, 210)
}

test "a slip costs its share of the score, and leaves the answer with no rhythm" {
  dropped = answer([0, 360, 1680])
  expect (dropped.score, dropped.dropped_count(), dropped.extra_count()) == (50, 1, 0)
  extra = answer([0, 360, 840, 1300, 1680])
  expect (extra.score, extra.dropped_count(), extra.extra_count()) == (67, 0, 1)
  expect dropped.tapped is none and extra.tapped is none
}

test "two slips that cancel out in the count still leave it with no rhythm" {
  slipped = answer([0, 840, 1680, 2040, 2520, 2950, 3360], length: :twice)
  expect slipped.score == 67 and slipped.tapped is none
}

test "one or two taps score nothing" {
  expect answer([0]).score == 0 and answer([0, 1680]).score == 0
}

test "a long phrase's rhythm is the average of its two rounds" {
  long = answer([0, 400, 840, 1680, 2120, 2520, 3360], length: :twice)
  expect long.tapped == shares(210, 210)
}

test "the speed is measured between the first and last matches" {
  expect answer([0, 720, 1680, 3360]).speed_percent() == 50
  expect answer([0, 900, 1080, 1320, 1740]).speed_percent() == 200
  expect answer([0]).speed_percent() is none
}

// Every knock is at a multiple of 20 ms, so a speed in twentieths needs no rounding.
type Twentieths = Int where 5 <= it <= 80

test "a true copy scores 100 at any speed" (choice: u16, length: Length, stretch: Twentieths) {
  phrase = Phrase { rhythm: repertoire[choice % repertoire.size], length }
  copied = Answer(phrase, taps_at(phrase.knocks().map(time => time * stretch / 20)))
  expect copied.score == 100 and copied.tapped == phrase.rhythm
}

test "any taps at all can be judged" (choice: u16, length: Length, gaps: List<u16>) {
  var taps = Taps()
  for gap in gaps { _ = taps.add(taps.length_ms() + gap) }
  judged = Answer(Phrase { rhythm: repertoire[choice % repertoire.size], length }, taps)
  expect judged.score < 100 or judged.tapped is not none
}
