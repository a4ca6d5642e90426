// An echo: the woodpecker drums each complete answer back, until the answers settle or run out.
import json { Json }
import ./answer { Answer }
import ./chart { Arrow }
import ./matching { has_doubled_tap }
import ./patterns { Pattern, patterns }
import ./phrase { Length, Phrase }
import ./rhythm { Rhythm, square }
import ./tapped_rhythm { is_rhythm_of }

pub const max_answers = 6

// An answer rests on a pattern if it's within this distance of it.
const settling_reach = 24

pub type Ending = flew_off | settled(Pattern) | unsettled

// `answers` has the rhythm of each complete answer. The arrow that it began from isn't one of them.
pub type Echo { pub readonly arrow: Arrow, pub readonly answers: List<Rhythm> }
  claim @arrow.tapped.is_on_map() and @answers.size <= max_answers
  // An echo never goes on past its end.
  // allow(slow-guard): it has six answers at most.
  claim every count in 0..@answers.size { ending_of(@answers[..count]) is none }

pub Echo is Json

pub type Finished = Echo where it.ending() is not none

// An arrow that ends off the map has no echo.
pub fn Echo.begin(arrow: Arrow) -> Echo? {
  claim (result is none) == any share in arrow.tapped.shares() { 10 * share < 840 }
  claim if result is some(echo) { echo.arrow == arrow and echo.answers.is_empty() }

  if arrow.tapped.is_on_map() { Echo { arrow, answers: [] } } else { none }
}

// It's none while the echo goes on.
pub fn Echo.ending(self) -> Ending? {
  claim is_right_ending(result, @answers)

  // Nobody is kept for more than six answers, or told that they settled on the strength of one.
  claim @answers.size <= 6 and if result is none { @answers.size < 6 }
  claim if result is some(:settled(_)) { @answers.size >= 2 }

  ending_of(@answers)
}

// What the woodpecker drums next.
pub fn Echo.phrase(self, length: Length) -> Phrase {
  require @ending() is none
  claim never panics
  claim result.length == length
  claim if @answers.is_empty() { result.rhythm == @arrow.tapped }
  claim if @answers.last() is some(last) { result.rhythm == last }

  Phrase { rhythm: @answers.last() else @arrow.tapped, length }
}

// Only an answer that would have been mapped counts.
pub fn Echo.hear(edit self, answer: Answer) {
  require @ending() is none
  spec is_complete =
    answer.taps.count() == answer.phrase.knock_count() == answer.alignment.pairs.size
  claim never panics
  claim @arrow == old @arrow
  claim if has_doubled_tap(answer.phrase, answer.taps) { identical(self, old self) }
  claim if is_complete {
    answer.tapped is some(tapped)
      and @answers == old @answers + [tapped]
      and is_rhythm_of(tapped, answer.taps.times)
  } else {
    identical(self, old self)
  }

  @answers.push(answer.tapped else return)
}

pub fn Echo.journey(self) -> List<Rhythm> {
  claim result.size == @answers.size + 2
  claim result[0] == @arrow.heard and result[1] == @arrow.tapped and result[2..] == @answers

  var rhythms: List<Rhythm> = [@arrow.heard, @arrow.tapped]
  rhythms.extend(@answers)
  rhythms
}

// The three rules of README.md, of which the first that applies ends an echo.
spec fn is_right_ending(ending: Ending?, answers: [Rhythm]) -> Bool {
  last = answers.last() else return ending is none
  if any share in last.shares() { 10 * share < 840 } { return ending is some(:flew_off) }
  if any pattern in patterns { has_settled_on(pattern, answers) } {
    return ending is some(:settled(named))
      and patterns.has(named)
      and has_settled_on(named, answers)
  }

  if answers.size == 6 { ending is some(:unsettled) } else { ending is none }
}

spec fn has_settled_on(pattern: Pattern, answers: [Rhythm]) -> Bool {
  answers.size >= 2
    and answers[answers.size - 2].squared_distance(pattern.rhythm) <= 24 * 24
    and answers[answers.size - 1].squared_distance(pattern.rhythm) <= 24 * 24
}

fn ending_of(answers: [Rhythm]) -> Ending? {
  claim is_right_ending(result, answers)

  last = try answers.last()
  if not last.is_on_map() { return :flew_off }
  if answers.size >= 2 {
    before = answers[answers.size - 2]
    shared = patterns.first_where(pattern => rests_on(pattern, before) and rests_on(pattern, last))
    if shared is some(pattern) { return :settled(pattern) }
  }

  if answers.size == max_answers { :unsettled } else { none }
}

pub fn rests_on(pattern: Pattern, rhythm: Rhythm) -> Bool {
  rhythm.squared_distance(pattern.rhythm) <= square(settling_reach)
}
