// What's on the map: an arrow for each complete answer, the favorites that they add up to, and the
// echoes that have been followed from them.
import json { Json }
import ./answer { Answer }
import ./echo { Finished }
import ./matching { has_doubled_tap }
import ./patterns { Family, Pattern, is_pointing_at, is_right_credit, moved_toward, points_at }
import ./phrase { Length, Phrase, repertoire, room_around }
import ./rhythm { Rhythm }
import ./score { Score }
import ./tapped_rhythm { is_rhythm_of }

pub data Arrow { heard: Rhythm, tapped: Rhythm, score: Score }
pub Arrow is Json

pub fn Arrow.pull(self) -> Pattern? {
  claim is_right_credit(result, @heard, @tapped)
  claim if result is some(pattern) { moved_toward(pattern, @heard, @tapped) }

  patterns.pull(@heard, @tapped)
}

// The oldest of each is first. Other files can't write these, so `record` and `keep` are the only
// ways in.
pub type Chart { pub readonly arrows: List<Arrow>, pub readonly echoes: List<Finished> = [] }
  // No method changes an arrow or an echo, or takes one away, including any that's added later.
  claim every method {
    @arrows.size >= old @arrows.size and @arrows[..old @arrows.size] == old @arrows
  }
  claim every method {
    @echoes.size >= old @echoes.size and @echoes[..old @echoes.size] == old @echoes
  }

pub Chart is Json

pub fn Chart.new() -> Chart { Chart { arrows: [] } }

// Returns the arrow that the answer added, if it added one.
pub fn Chart.record(edit self, answer: Answer) -> Arrow? {
  spec knock_count = answer.phrase.knock_count()
  claim never panics
  claim @echoes == old @echoes
  claim if answer.taps.count() != knock_count { identical(self, old self) }
  claim if has_doubled_tap(answer.phrase, answer.taps) { identical(self, old self) }
  claim (result is not none) == (answer.taps.count() == knock_count == answer.alignment.pairs.size)
  claim if result is some(arrow) {
    @arrows == old @arrows + [arrow]
      and arrow.score == answer.score
      and arrow.heard == answer.phrase.rhythm
      and answer.tapped == arrow.tapped
      and is_rhythm_of(arrow.tapped, answer.taps.times)
  } else {
    identical(self, old self)
  }

  added = Arrow { heard: answer.phrase.rhythm, tapped: try answer.tapped, score: answer.score }
  @arrows.push(added)
  added
}

pub data ArrowErased {}

// Another tab may have erased the map while the echo was played. The echo has a copy of its arrow,
// so keeping it would bring that back.
pub fn Chart.keep(edit self, finished: Finished) {
  claim never panics
  claim @arrows == old @arrows
  claim succeeds == @arrows.has(finished.arrow)
  claim @echoes == if succeeds { old @echoes + [finished] } else { old @echoes }

  if not @arrows.has(finished.arrow) { fail ArrowErased {} }
  @echoes.push(finished)
}

// Echoes change nothing that the arrows decide.
pub proof fn echoes_are_ignored(one: Chart, other: Chart, length: Length, luck: Size) {
  require one.arrows == other.arrows
  claim one.next_phrase(length, luck) == other.next_phrase(length, luck)
  claim one.favorites() == other.favorites() and one.leaders() == other.leaders()
  claim one.tidied_count() == other.tidied_count()
}

pub fn Chart.next_phrase(self, length: Length, luck: Size) -> Phrase {
  spec starts = @arrows.map(arrow => arrow.heard)
  claim never panics
  claim terminates
  claim result.length == length and repertoire.has(result.rhythm)
  claim every other in repertoire {
    room_around(other, starts) <= room_around(result.rhythm, starts)
  }

  // A rhythm that's on the map is never drummed again while there's another that isn't.
  claim if starts.has(result.rhythm) {
    every other in repertoire { starts.has(other) }
  }

  phrase.probe(@arrows.map(arrow => arrow.heard), length, luck)
}

// How many of the map's arrows point at a family of patterns, or how many echoes settled on it.
pub data Tally { key family: Family, count: Int }

spec fn Chart.pointing_at(self, family: Family) -> Int {
  @arrows.count(arrow => is_pointing_at(family, arrow.heard, arrow.tapped))
}

// Every family, with the highest count first.
pub fn Chart.favorites(self) -> List<Tally> {
  claim is_permutation(result.map(tally => tally.family), Family.all)
  claim every tally in result { tally.count == @pointing_at(tally.family) }
  claim every i in 1..result.size { result[i - 1].count >= result[i].count }

  Family.all
    .map(family => Tally {
      family,
      count: @arrows.count(arrow => points_at(family, arrow.heard, arrow.tapped)),
    })
    .sorted_by(tally => -tally.count)
}

// The least count that's 3 plus three tenths of the arrows, which chance seldom reaches.
pub fn Chart.needed_count(self) -> Int {
  claim 10 * (result - 1) < 30 + 3 * @arrows.size <= 10 * result

  3 + (3 * @arrows.size).ceil_div(10)
}

// The families that tie for the highest count. There are none if that count falls short.
pub fn Chart.leaders(self) -> List<Tally> {
  claim never panics
  claim every family: Family {
    result.any(leader => leader.family == family)
      == (10 * @pointing_at(family) >= 30 + 3 * @arrows.size
        and every other: Family { @pointing_at(other) <= @pointing_at(family) })
  }

  // Nobody is given a favorite on the strength of a few answers.
  claim if @arrows.size < 5 { result.is_empty() }

  (ranked, needed) = (@favorites(), @needed_count())
  prove every i in 0..ranked.size { ranked[i].count <= ranked[0].count }
  prove every family: Family { ranked.has(Tally { family, count: @pointing_at(family) }) }
  ranked.filter(tally => tally.count >= needed and tally.count == ranked[0].count)
}

// How many echoes settled on each family, in any of its orders, with the highest count first.
pub fn Chart.settlings(self) -> List<Tally> {
  claim is_permutation(result.map(tally => tally.family), Family.all)
  claim every tally in result {
    tally.count == @echoes.count(finished => {
      finished.ending() is some(:settled(pattern)) and pattern.family == tally.family
    })
  }

  claim every i in 1..result.size { result[i - 1].count >= result[i].count }

  Family.all
    .map(family => Tally {
      family,
      count: @echoes.count(finished => {
        finished.ending() is some(:settled(pattern)) and pattern.family == family
      }),
    })
    .sorted_by(tally => -tally.count)
}

// How many answers were pulled in by a pattern, wherever their arrows point.
pub fn Chart.tidied_count(self) -> Int {
  claim result == @arrows.count(arrow => not is_right_credit(none, arrow.heard, arrow.tapped))

  @arrows.count(arrow => arrow.pull() is not none)
}

pub fn average_score(arrows: [Arrow]) -> Int? {
  spec total = arrows.sum(arrow => Int(arrow.score))
  claim (result is none) == arrows.is_empty()
  claim if result is some(average) { 2 * (average * arrows.size - total).abs() <= arrows.size }

  if arrows.is_empty() { return none }
  rhythm.divide_rounded(arrows.sum(arrow => Int(arrow.score)), arrows.size)
}
