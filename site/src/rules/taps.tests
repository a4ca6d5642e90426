import ./helpers { Spare, on_map, shares, taps_at }
import ./phrase { Length, Pace, repertoire }

expect taps_at([0, 200, 500, 1000]).shape() == [0, 200_000, 500_000, 1_000_000]
expect taps_at([0]).shape() == [0]

test "two fingers that land together, or a tap that's reported late, don't count" {
  var taps = taps_at([0, 400])
  expect not taps.add(449) and not taps.add(300)
  expect taps.add(450)
  expect taps.times == [0, 400, 450]
}

test "an answer has room for twenty taps" {
  var taps = Taps()
  for i in 1..30 { _ = taps.add(i * 100) }
  expect taps.count() == 20 and taps.length_ms() == 1900
}

test "the wait is longer while taps are missing, and for a slow player" {
  phrase = Phrase { rhythm: shares(180, 240), length: :once }
  expect taps_at([0]).patience(phrase) == 3s
  expect taps_at([0, 1000, 1500]).patience(phrase) == 4s
  expect taps_at([0, 400, 800, 1600]).patience(phrase) == 1780ms
  expect taps_at([0, 800, 1600, 3200]).patience(phrase) == 2s
  expect taps_at([0, 2900]).patience(phrase) == 10s
}

test "no phrase is cut off or loses a tap, from two fifths of its speed to five times" {
  (stretch, length, pace) = (each(2, 25), each(Length.all), each(Pace.all))
  for rhythm in repertoire {
    phrase = Phrase { rhythm, length, pace }
    knocks = phrase.knocks()
    var taps = Taps()
    for knock in knocks[1..] {
      time = knock * stretch / 10
      expect Duration.from_ms(time - taps.length_ms()) < taps.patience(phrase)
      expect taps.add(time)
    }
  }
}

// Whether every tap of a true copy is waited for and kept, at this percentage of the speed.
fn is_heard_out(phrase: Phrase, percent: Int) -> Bool {
  var taps = Taps()
  for knock in phrase.knocks()[1..] {
    time = knock * 100 / percent
    if Duration.from_ms(time - taps.length_ms()) >= taps.patience(phrase) { return false }
    if not taps.add(time) { return false }
  }

  true
}

test "no echo is cut off or loses a tap, from two fifths of its speed to 336%" (
  cuts: [Spare; 2],
  length: Length,
  pace: Pace,
) {
  for percent in [40, 50, 100, 336] {
    expect is_heard_out(Phrase { rhythm: on_map(cuts), length, pace }, percent)
  }
}

test "those limits hold in each corner of the map, and are close" {
  (rhythm, length) = (each(shares(84, 84), shares(84, 672), shares(672, 84)), each(Length.all))
  phrase = Phrase { rhythm, length }
  expect is_heard_out(phrase, 40) and is_heard_out(phrase, 336) and not is_heard_out(phrase, 345)
}

test "they hold there on Slow too, and so does twice the top speed" {
  (rhythm, length) = (each(shares(84, 84), shares(84, 672), shares(672, 84)), each(Length.all))
  phrase = Phrase { rhythm, length, pace: :slow }
  expect is_heard_out(phrase, 40) and is_heard_out(phrase, 672)
}

test "Slow never waits less than Usual, or over ten seconds" (
  cuts: [Spare; 2],
  length: Length,
  gaps: List<u8>,
) {
  var taps = Taps()
  for gap in gaps { _ = taps.add(taps.length_ms() + 10 * Int(gap)) }
  usual = Phrase { rhythm: on_map(cuts), length }
  expect taps.patience(usual) <= taps.patience(usual.at(:slow)) <= 10s
}

test "a slower player is waited for too, once their first gap has shown their speed" (
  cuts: [Spare; 2],
  length: Length,
) {
  phrase = Phrase { rhythm: on_map(cuts), length }
  if phrase.knocks()[1] * 5 < 3000 { expect is_heard_out(phrase, 20) }
}

test "allowing for echoes doesn't lengthen the wait on a new phrase" {
  for rhythm in repertoire {
    phrase = Phrase { rhythm, length: :once }
    expect taps_at([0]).patience(phrase) == 3s
    expect taps_at([0, 1000]).patience(phrase) == 4s
    expect taps_at([0, 1000, 1500]).patience(phrase) == 4s
  }
}
