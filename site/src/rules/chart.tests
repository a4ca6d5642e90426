import ./helpers { arrow_s, echo_of, shares, taps_at }

fn answer(heard: Rhythm, times: [Int]) -> Answer {
  Answer(Phrase { rhythm: heard, length: :once }, taps_at(times))
}

fn ranking(tallies: [Tally]) -> Text {
  tallies.map(tally => "{tally.family.title} {tally.count}").join(", ")
}

test "only an answer with four taps for four knocks enters the map" {
  var chart = Chart()
  expect chart.record(answer(shares(180, 240), [0, 360, 1680])) is none
  expect chart.record(answer(shares(180, 240), [0, 360, 840, 1200, 1680])) is none
  expect chart.record(answer(shares(180, 240), [0, 300, 600, 1200])) is not none
  expect chart.arrows == [Arrow { heard: shares(180, 240), tapped: shares(210, 210), score: 86 }]
}

test "favorites count a family's orders together, and leave out a true copy" {
  var chart = Chart()
  expect chart.leaders().is_empty()
  _ = chart.record(answer(shares(320, 260), [0, 500, 1000, 1500]))
  _ = chart.record(answer(shares(180, 240), [0, 400, 800, 1600]))
  _ = chart.record(answer(shares(180, 240), [0, 360, 840, 1680]))
  expect ranking(chart.favorites()[..3]) == "march 1, gallop 1, skip 0"

  _ = chart.record(answer(shares(420, 180), [0, 800, 1200, 1600]))
  expect ranking(chart.favorites()[..3]) == "gallop 2, march 1, skip 0"
  expect chart.leaders().is_empty() and chart.tidied_count() == 3
}

test "the next phrase keeps away from what was heard, and not from what was tapped" {
  chart = Chart {
    arrows: [
      Arrow { heard: shares(500, 170), tapped: shares(168, 168), score: 0 },
      Arrow { heard: shares(170, 500), tapped: shares(168, 168), score: 0 },
    ],
  }

  expect chart.next_phrase(:once, 0).rhythm.third >= 480
}

test "the average score is rounded" {
  arrow = Arrow { heard: shares(180, 240), tapped: shares(210, 210), score: 86 }
  expect average_score([arrow, arrow, Arrow { ..arrow, score: 70 }]) == 81
  expect average_score([]) is none
}

test "echoes are counted by the family that they settled on, whatever its order" {
  var chart = Chart { arrows: [arrow_s] }
  for gaps in [[560, 560, 560], [840, 420, 420], [420, 420, 840]] {
    chart.keep(echo_of(arrow_s, [gaps, gaps]))
  }

  chart.keep(echo_of(arrow_s, [[200, 740, 740], [160, 760, 760]]))
  chart.keep(echo_of(arrow_s, List.filled(6, [640, 520, 520])))
  expect ranking(chart.settlings()[..3]) == "gallop 2, march 1, skip 0"
  expect chart.arrows == [arrow_s] and json.decode<Chart>(json.encode(chart)) == chart
}

test "an echo isn't kept once its arrow has been erased" {
  var chart = Chart()
  expect chart.keep(echo_of(arrow_s, [[200, 740, 740], [160, 760, 760]])) fails ArrowErased {}
  expect chart == Chart()
}

test "a map from before there were echoes opens with none" {
  chart = json.decode<Chart>(json.fill(`{"arrows":[?]}`, arrow_s))
  expect chart.arrows == [arrow_s] and chart.echoes.is_empty()
}

test "a saved echo can be read only if it stops just where the rules end it" {
  count = each(0..8)
  text = json.fill(
    `{"arrows":[?],"echoes":[{"arrow":?,"answers":?}]}`,
    arrow_s,
    arrow_s,
    List.filled(count, shares(280, 280)),
  )
  expect (json.try_decode<Chart>(text) is not none) == (count == 2)
}
