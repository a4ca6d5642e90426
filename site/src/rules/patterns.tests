import ./helpers { shares }

fn pulled_to(heard: Rhythm, tapped: Rhythm) -> Text { pull(heard, tapped)?.label else "nothing" }

expect patterns.size == 22

expect Family.all.map(family => family.usual().label)
  == ["1:1:1", "1:1:2", "1:2:2", "1:1:3", "1:2:3", "2:2:3", "3:3:2"]

expect orders_of(:gallop).map(pattern => pattern.label) == ["1:1:2", "1:2:1", "2:1:1"]
expect Family.tresillo.usual().rhythm == shares(315, 315)
expect nearest(shares(400, 220)).label == "2:1:1"

test "a pull has to cover a third of the way" {
  // The gallop 1:1:2 is at 210, 210 and 420.
  expect pulled_to(shares(180, 240), shares(190, 230)) == "1:1:2"
  expect pulled_to(shares(180, 240), shares(189, 231)) == "nothing"
}

test "an answer that ends out of reach wasn't pulled, however far it came" {
  // The flourish 1:1:3 is at 168, 168 and 504.
  expect pulled_to(shares(400, 220), shares(147, 147)) == "1:1:3"
  expect pulled_to(shares(400, 220), shares(146, 146)) == "nothing"
}
