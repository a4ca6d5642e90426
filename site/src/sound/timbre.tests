import ./strokes { Voice }

fn peak(samples: [F32]) -> F64 { samples.map(sample => F64(sample).abs()).max() else 0.0 }

test "a knock starts at once, doesn't clip, and has faded before the next" {
  samples = knock(each(Voice.all).pitch, 48_000.0)
  expect 0.4 < peak(samples[..48]) and peak(samples) < 1.0
  expect peak(samples[7200..]) < 0.005
}

test "the forest's wash only gets quieter, so it has no echo" {
  levels = reverberation(1, 48_000.0).chunks(4800).map(tenth => peak(tenth))
  for i in 1..levels.size { expect levels[i] < levels[i - 1] }
}
