import ./alignment { Pair }
import ./helpers { on_map, shares, taps_at }
import ./model {
  Tenths, Wobble, could_be_meant, gaps_of, is_plain_score, one_for_one, plain_cost, plain_fractions,
  times_of, wobbled,
}
import ./phrase { Length, knock_times, repertoire }

// The knocks fall at 0, 360, 840 and 1680, and then at 2040, 2520 and 3360.
fn answer(times: [Int], length: Length = :once) -> Answer {
  Answer(Phrase { rhythm: shares(180, 240), length }, taps_at(times))
}

test "a tidied answer loses two points for each hundredth that it's out" {
  // Two gaps are each 60 ms out, and 120 of 1680 is 7.1 hundredths.
  tidied = answer([0, 420, 840, 1680])
  expect tidied.score == 86 and tidied.tapped == shares(210, 210)
}

test "a slip costs its share of the score, and leaves the answer with no rhythm" {
  dropped = answer([0, 360, 1680])
  expect (dropped.score, dropped.dropped_count(), dropped.extra_count()) == (50, 1, 0)
  extra = answer([0, 360, 840, 1300, 1680])
  expect (extra.score, extra.dropped_count(), extra.extra_count()) == (67, 0, 1)
  expect dropped.tapped is none and extra.tapped is none
}

test "two slips that cancel out in the count still leave it with no rhythm" {
  slipped = answer([0, 840, 1680, 2040, 2520, 2950, 3360], length: :twice)
  expect slipped.score == 67 and slipped.tapped is none
}

test "four taps can hide two slips too, if a gap is under a tenth of them" {
  expect answer([0, 360, 840, 933]).tapped is none and answer([0, 360, 840, 934]).tapped is not none
}

test "one or two taps score nothing" {
  expect answer([0]).score == 0 and answer([0, 1680]).score == 0
}

test "a long phrase's rhythm is the average of its two rounds" {
  long = answer([0, 400, 840, 1680, 2120, 2520, 3360], length: :twice)
  expect long.tapped == shares(210, 210)
}

test "the speed is measured between the first and last matches" {
  expect answer([0, 720, 1680, 3360]).speed_percent() == 50
  expect answer([0, 900, 1080, 1320, 1740]).speed_percent() == 200
  expect answer([0]).speed_percent() is none
}

test "on Slow, the speed is measured against the phrase as it was drummed" {
  slow = Phrase { rhythm: shares(180, 240), length: :once, pace: :slow }
  expect Answer(slow, taps_at([0, 720, 1680, 3360])).speed_percent() == 100
  expect Answer(slow, taps_at([0, 360, 840, 1680])).speed_percent() == 200
}

// Every knock is at a multiple of 20 ms, so a speed in twentieths needs no rounding.
type Twentieths = Int where 5 <= it <= 80

test "a true copy scores 100 at any speed" (choice: u16, length: Length, stretch: Twentieths) {
  phrase = Phrase { rhythm: repertoire[choice % repertoire.size], length }
  copied = Answer(phrase, taps_at(phrase.knocks().map(time => time * stretch / 20)))
  expect copied.score == 100 and copied.tapped == phrase.rhythm
}

// With `speed_is_ignored`, this covers every exact copy that there is.
test "a true copy of every phrase scores 100, and its arrow goes nowhere" {
  length = each(Length.all)
  for heard in repertoire {
    phrase = Phrase { rhythm: heard, length }
    copied = Answer(phrase, taps_at(phrase.knocks()))
    expect copied.score == 100 and copied.tapped == heard
  }
}

test "a true copy of every rhythm that an echo may reach scores 100, and keeps that rhythm" {
  length = each(Length.all)
  for early in 0..=588 {
    for late in early..=588 {
      phrase = Phrase { rhythm: on_map([early, late]), length }
      copied = Answer(phrase, taps_at(phrase.knocks()))
      expect copied.score == 100 and copied.tapped == phrase.rhythm
    }
  }
}

test "an uneven answer has the plain score and rhythm" (
  choice: u16,
  length: Length,
  wobble: Wobble,
  tenths: Tenths,
) {
  phrase = Phrase { rhythm: repertoire[choice % repertoire.size], length }
  knocks = phrase.knocks()
  times = times_of(wobbled(gaps_of(knocks), wobble, tenths))
  judged = Answer(phrase, taps_at(times))
  expect judged.alignment.pairs == one_for_one(knocks.size)
  expect is_plain_score(judged.score, judged.alignment.pairs, knocks, times)
  tapped = judged.tapped else panic("it has no rhythm")
  for i, fraction in plain_fractions(gaps_of(times)) {
    expect F64(tapped.shares()[i]).is_near(840.0 * fraction, 1.01)
  }
}

test "any pattern, played unevenly in answer to any phrase, has its own rhythm" (
  choice: u16,
  favorite: u8,
  length: Length,
  wobble: Wobble,
  tenths: Tenths,
) {
  phrase = Phrase { rhythm: repertoire[choice % repertoire.size], length }
  pattern = patterns.patterns[favorite % patterns.patterns.size]
  gaps = wobbled(gaps_of(knock_times(pattern.rhythm, length)), wobble, tenths)
  judged = Answer(phrase, taps_at(times_of(gaps)))
  expect judged.alignment.pairs == one_for_one(phrase.knock_count())
  expect is_plain_score(judged.score, judged.alignment.pairs, phrase.knocks(), times_of(gaps))
  tapped = judged.tapped else panic("it has no rhythm")
  for i, fraction in plain_fractions(gaps) {
    expect F64(tapped.shares()[i]).is_near(840.0 * fraction, 1.01)
  }
}

// What a player does about one knock. The extra tap comes 55 ms after the right one.
type Reply = tap | drop | double

test "an uneven answer with slips has the plain score" (
  choice: u16,
  length: Length,
  wobble: Wobble,
  tenths: Tenths,
  replies: [Reply; 7],
) {
  phrase = Phrase { rhythm: repertoire[choice % repertoire.size], length }
  knocks = phrase.knocks()
  var times = List<Int>(), meant = List<Pair>()
  for knock, time in times_of(wobbled(gaps_of(knocks), wobble, tenths)) {
    if replies[knock] == :drop { continue }
    meant.push(Pair { knock, tap: times.size })
    times.push(time)
    if replies[knock] == :double { times.push(time + 55) }
  }

  if meant.size < 2 { return }
  judged = Answer(phrase, taps_at(times))
  pairs = judged.alignment.pairs
  expect is_plain_score(judged.score, pairs, knocks, times)
  expect judged.extra_count() - judged.dropped_count() == times.size - knocks.size

  // The taps may fit the knocks better than they were meant to. They fit worse only where two
  // slips have left just what a player who meant another rhythm would have tapped.
  expect plain_cost(pairs, knocks, times) <= plain_cost(meant, knocks, times) + 5.0
    or (times.size == knocks.size
      and could_be_meant(gaps_of(times))
      and pairs == one_for_one(times.size))
}

test "any taps at all can be judged" (choice: u16, length: Length, gaps: List<u16>) {
  var taps = Taps()
  for gap in gaps { _ = taps.add(taps.length_ms() + gap) }
  judged = Answer(Phrase { rhythm: repertoire[choice % repertoire.size], length }, taps)
  expect judged.score < 100 or judged.tapped is not none
}
