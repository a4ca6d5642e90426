import random
import ./helpers { arrow_s, crooked, echo_of, even, shares, taps_at }
import ./model { plain_ending, times_of }
import ./phrase { repertoire }

// How the echo stands after each of these answers, whose gaps are in milliseconds.
fn endings(answers: [[Int; 3]]) -> List<Text> {
  List.filled_by(answers.size, i => match echo_of(arrow_s, answers[..i + 1]).ending() {
    some(:settled(pattern)) => pattern.label
    some(:flew_off) => "flew off"
    some(:unsettled) => "unsettled"
    none => ""
  })
}

const lopsided = [200, 200, 1280]

test "an echo settles once two answers in a row are by one pattern, not counting its arrow" {
  expect endings([[330, 255, 255], [596, 542, 542], even]) == ["", "", "1:1:1"]
  expect endings([[720, 480, 480], [720, 480, 480]]) == ["", "3:2:2"]
}

test "a near miss, another order or an earlier visit doesn't settle it" {
  expect endings([[600, 540, 540], even, [840, 420, 420], [420, 840, 420], crooked, even])
    == ["", "", "", "", "", "unsettled"]
}

test "settling and flying off both come before running out" {
  expect endings([crooked, crooked, crooked, crooked, even, even])[4..] == ["", "1:1:1"]
  expect endings([crooked, crooked, crooked, crooked, lopsided, [160, 200, 1320]])[5] == "flew off"
}

test "a gap of exactly a tenth is on the map" {
  expect endings([[168, 756, 756], [166, 757, 757]]) == ["", "flew off"]
  expect Echo.begin(Arrow { ..arrow_s, tapped: shares(84, 84) }) is not none
  expect Echo.begin(Arrow { ..arrow_s, tapped: shares(80, 84) }) is none
}

test "an answer with a slip leaves the echo as it was" {
  var echo = echo_of(arrow_s, [even])
  gaps = each<List<Int>>([560, 1120], [560, 560, 280, 280], [1120, 560, 60])
  echo.hear(Answer(echo.phrase(:once), taps_at(times_of(gaps))))
  expect echo == echo_of(arrow_s, [even]) and echo.phrase(:twice).rhythm == shares(280, 280)
}

test "a gap under a tenth doesn't end it if the taps don't line up with the knocks" {
  expect endings([lopsided, [140, 1240, 300], [140, 200, 1340]]) == ["", "", "flew off"]
}

test "nor does it if it's under half of the phrase's gap" {
  expect endings([[840, 420, 420], [160, 760, 760], [760, 760, 160]]) == ["", "", ""]
  expect endings([lopsided, [98, 200, 1382], [100, 200, 1380]]) == ["", "", "flew off"]
}

type Nudge = Int where -22 <= it <= 22

// The answers keep near to two patterns, so that they often come close to settling.
test "an echo ends when and how a plain model does" (
  favorites: [u8; 2],
  choices: [Bool; 6],
  nudges: [[Nudge; 2]; 6],
) {
  var answers = List<[Int; 3]>()
  while plain_ending(answers) == "" {
    turn = answers.size
    near = patterns[favorites[if choices[turn] { 0 } else { 1 }] % patterns.size].rhythm
    nudged = shares(near.first + nudges[turn][0], near.second + nudges[turn][1])
    answers.push([2 * nudged.first, 2 * nudged.second, 2 * nudged.third])
    expect endings(answers).last() == plain_ending(answers)
  }
}

// So there's never a choice of pattern to have settled on.
test "no rhythm rests on two patterns" {
  for i, one in patterns {
    for other in patterns[..i] { expect one.rhythm.squared_distance(other.rhythm) > 48 * 48 }
  }
}

// Copies a phrase with no pull at all, but with each gap out by about `percent`.
fn unsteady_copy(phrase: Phrase, percent: F64, edit rng: random.Rng) -> Answer {
  var gaps = List<Int>()
  for gap in model.gaps_of(phrase.knocks()) {
    // Twelve even draws add up to nearly a bell curve.
    var error = -6.0
    for _ in 0..12 { error += rng.float() }
    gaps.push((F64(gap) * (1.0 + error * percent / 100.0)).round().to_int_clamped())
  }

  Answer(phrase, taps_at(times_of(gaps)))
}

fn settled_in_a_thousand(percent: F64, length: Length) -> Int {
  var rng = random.new(1)
  var settled = 0
  for _ in 0..1000 {
    heard = repertoire[rng.below(repertoire.size)]
    first = unsteady_copy(Phrase { rhythm: heard, length }, percent, edit rng)
    tapped = first.tapped else continue
    var echo = Echo.begin(Arrow { heard, tapped, score: first.score }) else continue
    while echo.ending() is none {
      echo.hear(unsteady_copy(echo.phrase(length), percent, edit rng))
    }

    if echo.ending() is some(:settled(_)) { settled += 1 }
  }

  settled
}

// These are README.md's figures.
test "one or two echoes in ten settle by chance, and never much over a quarter" {
  expect 100 <= settled_in_a_thousand(4.0, :once) <= 200
  expect 100 <= settled_in_a_thousand(6.0, :twice) <= 200
  for percent in [2.0, 6.0, 8.0, 10.0, 12.0] {
    for length in Length.all { expect settled_in_a_thousand(percent, length) <= 260 }
  }
}
