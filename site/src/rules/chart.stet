// What's on the map: an arrow for each complete answer, and the favorites that they add up to.
import json { Json }
import ./answer { Answer, Score, is_rhythm_of }
import ./patterns { Family, Pattern, is_pointing_at, is_right_credit, moved_toward }
import ./phrase { Length, Phrase, repertoire, room_around }
import ./rhythm { Rhythm }

pub data Arrow { heard: Rhythm, tapped: Rhythm, score: Score }
pub Arrow is Json

pub fn Arrow.pull(self) -> Pattern? {
  claim is_right_credit(result, @heard, @tapped)
  claim if result is some(pattern) { moved_toward(pattern, @heard, @tapped) }

  patterns.pull(@heard, @tapped)
}

// The oldest arrow is first. Other files can't write `arrows`, so `record` is the only way in.
pub type Chart { pub readonly arrows: List<Arrow> }
  // No method changes an arrow or takes one away, including any that's added later.
  claim every method {
    @arrows.size >= old @arrows.size and @arrows[..old @arrows.size] == old @arrows
  }

pub Chart is Json

pub fn Chart.new() -> Chart { Chart { arrows: [] } }

// Returns the arrow that the answer added, if it added one.
pub fn Chart.record(edit self, answer: Answer) -> Arrow? {
  spec knock_count = answer.phrase.knock_count()
  claim never panics
  claim if answer.taps.count() != knock_count { identical(self, old self) }
  claim (result is not none) == (answer.taps.count() == knock_count == answer.alignment.pairs.size)
  claim if result is some(arrow) {
    @arrows == old @arrows + [arrow]
      and arrow.score == answer.score
      and arrow.heard == answer.phrase.rhythm
      and answer.tapped == arrow.tapped
      and is_rhythm_of(arrow.tapped, answer.taps.times)
  } else {
    identical(self, old self)
  }

  added = Arrow { heard: answer.phrase.rhythm, tapped: try answer.tapped, score: answer.score }
  @arrows.push(added)
  added
}

pub fn Chart.next_phrase(self, length: Length, luck: Size) -> Phrase {
  spec starts = @arrows.map(arrow => arrow.heard)
  claim never panics
  claim terminates
  claim result.length == length and repertoire.has(result.rhythm)
  claim every other in repertoire {
    room_around(other, starts) <= room_around(result.rhythm, starts)
  }

  // A rhythm that's on the map is never drummed again while there's another that isn't.
  claim if starts.has(result.rhythm) {
    every other in repertoire { starts.has(other) }
  }

  phrase.probe(@arrows.map(arrow => arrow.heard), length, luck)
}

// How many answers a family of patterns has pulled in.
pub data Favorite { key family: Family, pulls: Int }

spec fn Chart.pulls_by(self, family: Family) -> Int {
  @arrows.count(arrow => arrow.pull()?.family == family)
}

spec fn Chart.pointing_at(self, family: Family) -> Int {
  @arrows.count(arrow => is_pointing_at(family, arrow.heard, arrow.tapped))
}

// Every family, with the strongest first.
pub fn Chart.favorites(self) -> List<Favorite> {
  claim is_permutation(result.map(favorite => favorite.family), Family.all)
  claim every favorite in result { favorite.pulls == @pulls_by(favorite.family) }
  claim every i in 1..result.size { result[i - 1].pulls >= result[i].pulls }

  pulled = @arrows.filter_map(arrow => arrow.pull())
  prove every family: Family {
    pulled.count(pattern => pattern.family == family) == @pulls_by(family)
  } by {
    pulls_are_counted(@arrows, family)
  }

  Family.all
    .map(family => Favorite { family, pulls: pulled.count(pattern => pattern.family == family) })
    .sorted_by(favorite => -favorite.pulls)
}

proof fn pulls_are_counted(arrows: [Arrow], family: Family) {
  claim arrows.filter_map(arrow => arrow.pull()).count(pattern => pattern.family == family)
    == arrows.count(arrow => arrow.pull()?.family == family)

  if arrows.size > 0 { pulls_are_counted(arrows[..arrows.size - 1], family) }
}

// The families that tie for the most pulls. There are none until something has been pulled in.
pub fn Chart.leaders(self) -> List<Favorite> {
  claim never panics
  claim every family: Family {
    result.any(leader => leader.family == family)
      == (@pulls_by(family) > 0 and every other: Family { @pulls_by(other) <= @pulls_by(family) })
  }

  // A family leads just when 3 plus three tenths of the arrows point at it, and none has more.
  claim every family: Family {
    result.any(leader => leader.family == family)
      == (10 * @pointing_at(family) >= 30 + 3 * @arrows.size
        and every other: Family { @pointing_at(other) <= @pointing_at(family) })
  }

  // Nobody is given a favorite on the strength of a few answers.
  claim if @arrows.size < 5 { result.is_empty() }

  ranked = @favorites()
  prove every i in 0..ranked.size { ranked[i].pulls <= ranked[0].pulls }
  prove every family: Family { ranked.has(Favorite { family, pulls: @pulls_by(family) }) }
  ranked.filter(favorite => favorite.pulls > 0 and favorite.pulls == ranked[0].pulls)
}

pub fn average_score(arrows: [Arrow]) -> Int? {
  spec total = arrows.sum(arrow => Int(arrow.score))
  claim (result is none) == arrows.is_empty()
  claim if result is some(average) { 2 * (average * arrows.size - total).abs() <= arrows.size }

  if arrows.is_empty() { return none }
  rhythm.divide_rounded(arrows.sum(arrow => Int(arrow.score)), arrows.size)
}
