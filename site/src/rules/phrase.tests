import ./helpers { shares }

expect knock_times(shares(180, 240), :once) == [0, 360, 840, 1680]
expect knock_times(shares(180, 240), :twice) == [0, 360, 840, 1680, 2040, 2520, 3360]
expect knock_times(shares(180, 240), :twice, :slow) == [0, 720, 1680, 3360, 4080, 5040, 6720]

expect is_between(shares(180, 240))
expect not is_between(shares(200, 220))  // This is nearly the gallop.
expect not is_between(shares(100, 370))  // This is clear of every pattern, but outside them all.

test "the repertoire is large, and favors none of the three gaps" {
  expect repertoire.size > 300
  for rhythm in repertoire { expect repertoire.has(shares(rhythm.second, rhythm.third)) }
}

type Gap = Int where 140 <= it <= 504

test "the woodpecker knows a rhythm near to any that's between the patterns" (
  first: Gap,
  second: Gap,
) {
  if first + second > 700 or not is_between(shares(first, second)) { return }
  expect repertoire.any(known => known.squared_distance(shares(first, second)) <= 25 * 25)
}

test "the first phrase may be any of them" {
  firsts = List.filled_by(repertoire.size, luck => probe([], :once, luck).rhythm)
  expect firsts == repertoire
}

test "with two corners of the map heard, the next phrase is in the third" (luck: u8) {
  expect probe([shares(500, 170), shares(170, 500)], :once, luck).rhythm.third >= 480
}

test "thirty phrases leave no wide hole in the map" (luck: u16) {
  var heard = List<Rhythm>()
  for _ in 0..30 { heard.push(probe(heard, :once, luck).rhythm) }
  for rhythm in repertoire {
    expect heard.any(other => rhythm.squared_distance(other) < 70 * 70)
  }
}
