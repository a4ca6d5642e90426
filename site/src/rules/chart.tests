import ./helpers { shares, taps_at }

fn answer(heard: Rhythm, times: [Int]) -> Answer {
  Answer(Phrase { rhythm: heard, length: :once }, taps_at(times))
}

fn ranking(favorites: [Favorite]) -> Text {
  favorites.map(favorite => "{favorite.family.title} {favorite.count}").join(", ")
}

test "only an answer with four taps for four knocks enters the map" {
  var chart = Chart()
  expect chart.record(answer(shares(180, 240), [0, 360, 1680])) is none
  expect chart.record(answer(shares(180, 240), [0, 360, 840, 1200, 1680])) is none
  expect chart.record(answer(shares(180, 240), [0, 300, 600, 1200])) is not none
  expect chart.arrows == [Arrow { heard: shares(180, 240), tapped: shares(210, 210), score: 86 }]
}

test "favorites count a family's orders together, and leave out a true copy" {
  var chart = Chart()
  expect chart.leaders().is_empty()
  _ = chart.record(answer(shares(320, 260), [0, 500, 1000, 1500]))
  _ = chart.record(answer(shares(180, 240), [0, 400, 800, 1600]))
  _ = chart.record(answer(shares(180, 240), [0, 360, 840, 1680]))
  expect ranking(chart.favorites()[..3]) == "march 1, gallop 1, skip 0"

  _ = chart.record(answer(shares(420, 180), [0, 800, 1200, 1600]))
  expect ranking(chart.favorites()[..3]) == "gallop 2, march 1, skip 0"
  expect chart.leaders().is_empty() and chart.tidied_count() == 3
}

test "the next phrase keeps away from what was heard, and not from what was tapped" {
  chart = Chart {
    arrows: [
      Arrow { heard: shares(500, 170), tapped: shares(168, 168), score: 0 },
      Arrow { heard: shares(170, 500), tapped: shares(168, 168), score: 0 },
    ],
  }

  expect chart.next_phrase(:once, 0).rhythm.third >= 480
}

test "the average score is rounded" {
  arrow = Arrow { heard: shares(180, 240), tapped: shares(210, 210), score: 86 }
  expect average_score([arrow, arrow, Arrow { ..arrow, score: 70 }]) == 81
  expect average_score([]) is none
}
