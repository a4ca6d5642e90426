import ./model { all_matchings, plain_cost }
import ./phrase { knock_times, repertoire }

const four: List<Int> = [0, 360, 840, 1680]
const seven: List<Int> = [0, 360, 840, 1680, 2040, 2520, 3360]

// Writes each pair as its knock and then its tap.
fn matches(knocks: [Int], taps: [Int]) -> Text {
  align(knocks, taps).pairs.map(pair => "{pair.knock}{pair.tap}").join(" ")
}

test "a slower answer is placed on the woodpecker's clock" {
  expect matches(four, [0, 840, 1680, 3360]) == "00 11 22 33"
  expect align(four, [0, 840, 1680, 3360]).placed == [0, 420, 840, 1680]
}

test "a dropped knock is found, even at either end" {
  expect matches(four, [0, 180, 840]) == "00 11 32"
  expect matches(four, [0, 240, 660]) == "10 21 32"
  expect matches(four, [0, 180, 420]) == "00 11 22"
}

test "an extra tap is found, even at either end" {
  expect matches(four, [0, 360, 840, 1300, 1680]) == "00 11 22 34"
  expect matches(four, [0, 900, 1260, 1740, 2580]) == "01 12 23 34"
  expect align(four, [0, 900, 1260, 1740, 2580]).placed == [-900, 0, 360, 840, 1680]
  expect matches(four, [0, 360, 840, 1680, 1900]) == "00 11 22 33"
}

test "a dropped knock and an extra tap are both found in one answer" {
  expect matches(seven, [0, 840, 1680, 2040, 2520, 2950, 3360]) == "00 21 32 43 54 66"
}

expect matches(four, [0]) == "00"

test "tapping evenly is bad timing and not a slip, whatever the phrase" {
  for rhythm in repertoire {
    expect align(knock_times(rhythm, :once), [0, 1, 2, 3]).pairs.size == 4
  }
}

type Gaps = List<u8> where 1 <= it.size <= 7

test "no other matching is cheaper" (choice: u16, is_long: Bool, gaps: Gaps) {
  knocks = knock_times(repertoire[choice % repertoire.size], if is_long { :twice } else { :once })
  var taps: List<Int> = [0]
  for gap in gaps { taps.push(taps[taps.size - 1] + Int(gap) + 10) }

  // Rounding to milliseconds moves each of up to five inner taps by half of one, in both matchings.
  found = plain_cost(align(knocks, taps).pairs, knocks, taps)
  for pairs in all_matchings([], knocks.size, taps.size) {
    if pairs.size >= 2 { expect found <= plain_cost(pairs, knocks, taps) + 5.0 }
  }
}
