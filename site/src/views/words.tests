import ../rules/helpers { shares, taps_at }
import ../rules/model { times_of }
import ../rules/phrase { Phrase }

// The knocks fall at 0, 360, 840 and 1680.
fn said(times: [Int]) -> Text {
  told = verdict(Answer(Phrase { rhythm: shares(180, 240), length: :once }, taps_at(times)))
  "{told.headline}. {told.detail}".replace("\u{a0}", "")
}

expect said([0, 400, 800, 1600])
  == "Tidied toward the gallop, 1:1:2. You heard 21:29:50 and tapped 25:25:50, in percent."

expect said([0, 360, 840, 1680])
  == "You kept it crooked. You heard 21:29:50 and tapped 21:29:50, in percent. You didn’t land on a familiar pattern."

expect said([0, 100, 400, 1000])
  .starts_with("You drifted your own way. You heard 21:29:50 and tapped 10:30:60, in percent.")

// These score 90 and 89.
expect said([0, 360, 882, 1680]).starts_with("You kept it crooked.")
expect said([0, 360, 886, 1680]).starts_with("You drifted your own way.")

expect said([0, 500]).starts_with("2 knocks dropped. This one stays off the map")
expect said([0, 360, 840, 1300, 1680]).starts_with("1 extra tap.")

expect said([0, 360, 840, 900])
  == "1 knock dropped and 1 extra tap. That’s 4 taps, but they don’t all line up with the knocks, so this one stays off the map."

fn said_in_echo(heard: Rhythm, gaps: [Int]) -> Text {
  answer = Answer(Phrase { rhythm: heard, length: :once }, taps_at(times_of(gaps)))
  told = verdict(answer, is_echo: true)
  "{told.headline}. {told.detail}".replace("\u{a0}", "")
}

expect said_in_echo(shares(280, 280), [560, 560, 560])
  == "You stayed by the march, 1:1:1. You heard 33:33:33 and tapped 33:33:33, in percent."

// The first is 22 parts from the march. The second is 24.5, though it scores 90.
expect said_in_echo(shares(280, 280), [596, 542, 542]).starts_with("You stayed by the march")
expect said_in_echo(shares(280, 280), [600, 540, 540]).starts_with("You drifted your own way.")

expect said_in_echo(shares(280, 280), [560, 1120])
  == "1 knock dropped. This one doesn’t count for the echo, which needs one tap for each of the 4 knocks."

type Gaps = List<u8> where 2 <= it.size <= 4

test "the review asks for one tap for each knock just when the count is wrong" (gaps: Gaps) {
  times = times_of(gaps.map(gap => 50 + 4 * Int(gap)))
  expect said(times).contains("one tap for each") == (times.size != 4)
}

expect in_percent(shares(280, 280)).replace("\u{a0}", "") == "33:33:33"
expect speed(102) == "You kept the woodpecker’s speed." and speed(97).contains("97%")
