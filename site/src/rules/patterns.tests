import ./helpers { shares }

fn pulled_to(heard: Rhythm, tapped: Rhythm) -> Text { pull(heard, tapped)?.label else "nothing" }

expect patterns.size == 22

expect Family.all.map(family => family.usual().label)
  == ["1:1:1", "1:1:2", "1:2:2", "1:1:3", "1:2:3", "2:2:3", "3:3:2"]

expect orders_of(:gallop).map(pattern => pattern.label) == ["1:1:2", "1:2:1", "2:1:1"]
expect Family.tresillo.usual().rhythm == shares(315, 315)
expect nearest(shares(400, 220)).label == "2:1:1"

test "a pull has to cover a third of the way" {
  // The gallop 1:1:2 is at 210, 210 and 420.
  expect pulled_to(shares(180, 240), shares(190, 230)) == "1:1:2"
  expect pulled_to(shares(180, 240), shares(189, 231)) == "nothing"
}

test "an answer that ends out of reach wasn't pulled, however far it came" {
  // The flourish 1:1:3 is at 168, 168 and 504.
  expect pulled_to(shares(400, 220), shares(147, 147)) == "1:1:3"
  expect pulled_to(shares(400, 220), shares(146, 146)) == "nothing"
}

fn pointed_at(heard: [Int; 3], tapped: [Int; 3]) -> Text {
  from = Rhythm.of_gaps(heard[0], heard[1], heard[2])
  to = Rhythm.of_gaps(tapped[0], tapped[1], tapped[2])
  Family.all.filter(family => points_at(family, from, to)).map(family => family.title).join(", ")
}

expect pointed_at([640, 520, 520], [560, 560, 560]) == "march"
expect pointed_at([780, 440, 460], [840, 420, 420]) == "gallop, flourish"
expect pointed_at([920, 380, 380], [740, 470, 470]) == "march, aksak, tresillo"
expect pointed_at([640, 520, 520], [640, 520, 520]) == ""

// This overshoots the gallop, and ends farther from it.
expect pointed_at([780, 440, 460], [940, 360, 380]) == "flourish"

test "exactly 30 degrees off counts, and a little more doesn't" {
  expect pointed_at([640, 520, 520], [600, 560, 520]).contains("march")
  expect not pointed_at([640, 520, 520], [600, 562, 518]).contains("march")
}

test "an arrow that ends just as far beyond an order doesn't point at it" {
  expect points_at(:march, shares(320, 260), shares(242, 299))
  expect not points_at(:march, shares(320, 260), shares(240, 300))
}

test "only the order nearest to what was heard counts, or any of those that tie" {
  // 3:3:2 and 3:2:3 are at 315, 315, 210 and at 315, 210, 315.
  (one, other) = (shares(315, 315), shares(315, 210))
  expect points_at(:tresillo, shares(320, 260), one)
  expect points_at(:tresillo, shares(320, 260), other)
  expect points_at(:tresillo, shares(320, 261), one)
  expect not points_at(:tresillo, shares(320, 261), other)
}

test "an arrow is measured to what was tapped, and not to the edge where it's drawn to stop" {
  // The flourish 1:1:3 is at 168, 168 and 504, and the edge is at 84.
  expect points_at(:flourish, shares(260, 260), shares(84, 84))
  expect not points_at(:flourish, shares(260, 260), shares(60, 60))
}
