import ./answer { Answer }
import ./helpers { Spare, on_map, shares, taps_at }
import ./model {
  Tenths, Wobble, all_matchings, gaps_of, is_plain_score, is_plainly_doubled, plain_cost, times_of,
  wobbled,
}
import ./patterns
import ./phrase { Pace, knock_times, repertoire }

// The phrase's gaps and the answer's are in milliseconds.
fn answer_to(heard: [Int; 3], gaps: [Int]) -> Answer {
  length: Length = if gaps.size > 3 { :twice } else { :once }
  Answer(Phrase { rhythm: shares(heard[0] / 2, heard[1] / 2), length }, taps_at(times_of(gaps)))
}

test "a dropped knock and a doubled tap don't cancel out" {
  (gaps, score) = each<(List<Int>, Int)>(
    ([1160, 70, 450, 640, 520, 520], 67),
    ([1160, 70, 450], 33),
    ([2320, 140, 900], 33),
  )
  usual = answer_to([640, 520, 520], gaps)
  judged = Answer(usual.phrase.at(each(Pace.all)), usual.taps)
  expect (judged.score, judged.dropped_count(), judged.extra_count()) == (score, 1, 1)
  expect not judged.alignment.pairs.any(pair => pair.knock == 1 or pair.tap == 2)
  expect judged.tapped is none
}

test "a gap of exactly a tenth, or exactly half of the phrase's, isn't a doubled tap" {
  (heard, exact, score, under) = each(
    ([640, 520, 520], [992, 168, 520], 16, [993, 167, 520]),
    ([280, 400, 1000], [140, 540, 1000], 67, [139, 541, 1000]),
  )
  (kept, doubled) = (answer_to(heard, exact), answer_to(heard, under))
  expect kept.score == score and kept.tapped is not none
  expect (doubled.score, doubled.dropped_count(), doubled.extra_count()) == (33, 1, 1)
  expect doubled.tapped is none
}

type ShortGap = Int where 50 <= it <= 400

// One gap is replaced by a short one, which may be on either side of each limit.
test "a doubled tap is found, and its answer gets the best matching that has slips" (
  cuts: [Spare; 2],
  length: Length,
  pace: Pace,
  wobble: Wobble,
  tenths: Tenths,
  place: u8,
  short: ShortGap,
) {
  phrase = Phrase { rhythm: on_map(cuts), length }
  knocks = phrase.knocks()
  var gaps = wobbled(gaps_of(knocks), wobble, tenths)
  gaps[place % gaps.size] = short
  times = times_of(gaps)
  judged = Answer(phrase.at(pace), taps_at(times))
  expect has_doubled_tap(judged.phrase, judged.taps) == is_plainly_doubled(knocks, times)
  if not is_plainly_doubled(knocks, times) { return }

  pairs = judged.alignment.pairs
  expect pairs.size < knocks.size and is_plain_score(judged.score, pairs, knocks, times)
  found = plain_cost(pairs, knocks, times)
  for other in all_matchings([], knocks.size, knocks.size) {
    if 2 <= other.size < knocks.size { expect found <= plain_cost(other, knocks, times) + 5.0 }
  }
}

test "no copy of a phrase is complete if it drops one knock and bounces on another" {
  set_time_limit(2m)
  length = each(Length.all)
  for heard in repertoire {
    phrase = Phrase { rhythm: heard, length }
    for dropped in phrase.knocks() {
      kept = phrase.knocks().filter(time => time != dropped)
      for doubled in kept {
        expect Answer(phrase, taps_at((kept + [doubled + 50]).sorted())).tapped is none
      }
    }
  }
}

test "the last of seven taps counts as two slips, once it's over two thirds of its gap late" {
  phrase = Phrase { rhythm: shares(140, 200), length: :twice }
  expect Answer(phrase, taps_at([0, 280, 680, 1680, 1960, 2360, 4026])).tapped is not none
  late = Answer(phrase, taps_at([0, 280, 680, 1680, 1960, 2360, 4027]))
  expect (late.dropped_count(), late.extra_count(), late.score) == (1, 1, 67)
}

// These are the answers that the map is there to show.
test "tidying a phrase into any pattern nearby is never taken for a slip" {
  set_time_limit(2m)
  length = each(Length.all)
  for heard in repertoire {
    for pattern in patterns.patterns.filter(
      other => other.rhythm.squared_distance(heard) <= 120 * 120
    ) {
      tidied =
        Answer(Phrase { rhythm: heard, length }, taps_at(knock_times(pattern.rhythm, length)))
      expect tidied.tapped == pattern.rhythm
    }
  }
}

// On a slow phrase's own clock, two slips would cost less than the errors in these taps.
test "on Slow, badly timed taps aren't taken for slips any sooner" {
  usual = Phrase { rhythm: shares(140, 200), length: :once }
  taps = taps_at([0, 150, 1250, 1680])
  expect align(usual.at(:slow).knocks(), taps.shape()).pairs.size == 3
  expect Answer(usual.at(each(Pace.all)), taps).tapped == shares(75, 550)
}
