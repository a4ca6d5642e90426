// The player's taps: collecting them, telling when they've finished, and taking their speed away.
import ./phrase { Phrase }

// An answer stops here, so that drumming on the keys can't make one too long to line up.
pub const max_taps = 20

// Two fingers that land together are one tap. No woodpecker's gap is near this short.
const min_gap_ms = 50

// The length of every answer, once its speed has been taken away. None lasts more milliseconds.
pub const shape_length = 1_000_000

// Whether some knocks or taps are fit to be lined up: they start at 0, each comes after the one
// before, and there aren't too many.
pub spec fn is_performance(times: [Int]) -> Bool {
  1 <= times.size <= max_taps
    and times[0] == 0
    and (every time in times { 0 <= time <= shape_length })
    and every later in 0..times.size {
      every earlier in 0..later { times[earlier] < times[later] }
    }
}

// Each time is in milliseconds from the first tap.
pub type Taps { pub readonly times: List<Int> }
  claim is_performance(@times)

// An answer begins with its first tap.
pub fn Taps.new() -> Taps { Taps { times: [0] } }

pub fn Taps.count(self) -> Int { @times.size }
pub fn Taps.length_ms(self) -> Int { @times[@times.size - 1] }

// Returns false if the tap doesn't count.
pub fn Taps.add(edit self, time: Int) -> Bool {
  claim never panics
  claim result
    == (old @count() < max_taps and old @length_ms() + min_gap_ms <= time <= shape_length)
  claim if result { @times == old @times + [time] } else { identical(self, old self) }

  if @count() == max_taps or time < @length_ms() + min_gap_ms or time > shape_length {
    return false
  }

  @times.push(time)
  true
}

// How long a silence ends the answer. It stretches with the player's own gaps, so that a slow
// answer isn't cut off. It doesn't end at the last knock, since an extra tap may follow.
pub fn Taps.patience(self, phrase: Phrase) -> Duration {
  spec knocks = phrase.knocks()
  claim never panics

  // Someone who plays at half speed is never cut off in a gap, whatever extra taps they've made.
  claim every i in 1..knocks.size { result.ms() > 2 * (knocks[i] - knocks[i - 1]) }

  // Nor are they if they drop a knock, while their taps are still too few.
  claim if @count() < knocks.size {
    every i in 2..knocks.size { result.ms() > 2 * (knocks[i] - knocks[i - 2]) }
  }

  // A true copy isn't cut off at two fifths of the speed.
  claim if @count() < knocks.size {
    every i in 1..knocks.size { 2 * result.ms() > 5 * (knocks[i] - knocks[i - 1]) }
  }

  heard = phrase.knocks()
  (longest_heard, longest_tapped) = (longest_gap(heard), longest_gap(@times))
  wait_ms = if @count() < heard.size {
    max(least_wait_ms(phrase), longest_tapped * stretch_to_come(heard, @count()))
  } else {
    // There are enough taps, but if some were extra, the longest gap may be still to come.
    max(2 * longest_heard + 100, longest_tapped * 5 / 4)
  }

  Duration.from_ms(min(wait_ms, 10_000))
}

// The wait while taps are missing. Only a slow phrase or a lopsided echo needs over three seconds,
// for its longest gap at two fifths of the speed, or for its longest two at half speed.
fn least_wait_ms(phrase: Phrase) -> Int {
  [_, first, second, round, ..] = phrase.knocks() else panic("a phrase has four knocks")
  (a, b, c) = (first, second - first, round - second)
  (shortest, longest) = (min(a, min(b, c)), max(a, max(b, c)))
  max(3000, max(longest * 5 / 2, 2 * (round - shortest)) + 100)
}

// How many times longer than the gaps among the first `count` knocks a later one may be, with a
// tenth to spare. That's 4 for any new phrase, and up to 9 for an echo.
fn stretch_to_come(knocks: [Int], count: Size) -> Int {
  proved require is_performance(knocks) and 1 <= count <= knocks.size
  claim never panics
  claim 4 <= result <= 2 * shape_length

  if count == 1 { return 4 }
  max(4, (11 * longest_gap(knocks)).ceil_div(10 * longest_gap(knocks[..count])))
}

fn longest_gap(times: [Int]) -> Int {
  proved require is_performance(times)
  claim never panics
  claim min(times.size - 1, 1) <= result <= shape_length
  claim every i in 1..times.size { result >= times[i] - times[i - 1] }

  List.filled_by(times.size - 1, i => times[i + 1] - times[i]).max() else 0
}

// The taps, stretched to a standard length. The lining up, the score and the map see only this, so
// none of them can depend on how fast the answer was.
pub fn Taps.shape(self) -> List<Int> {
  claim result.size == @count()
  claim every i in 1..@count() {
    0 <= @times[i] * shape_length - result[i] * @length_ms() < @length_ms()
  }

  // Stretching never brings two taps together.
  claim is_performance(result)

  length = max(@length_ms(), 1)
  @times.map(time => time * shape_length / length)
}

// Whether `other` is `taps` at another speed, with every time multiplied by `to / from`.
pub spec fn is_rescaled(taps: Taps, other: Taps, from: Int, to: Int) -> Bool {
  from > 0
    and to > 0
    and other.times.size == taps.times.size
    and every i in 0..taps.times.size { other.times[i] * from == taps.times[i] * to }
}

pub proof fn speed_keeps_shape(taps: Taps, other: Taps, from: Int, to: Int) {
  require is_rescaled(taps, other, from, to)
  claim other.shape() == taps.shape()

  if taps.count() > 1 {
    prove every i in 0..taps.count() { other.shape()[i] == taps.shape()[i] } by {
      equal_fractions(taps.times[i], taps.length_ms(), other.times[i], other.length_ms(), from, to)
    }
  }
}

// Equal fractions round down to the same number.
proof fn equal_fractions(a: Int, b: Int, c: Int, d: Int, from: Int, to: Int) {
  require a >= 0 and b > 0 and c >= 0 and d > 0 and from > 0 and to > 0
  require c * from == a * to and d * from == b * to
  claim c * shape_length / d == a * shape_length / b

  q = a * shape_length / b
  prove (q * d) * b <= (c * shape_length) * b < ((q + 1) * d) * b
}
