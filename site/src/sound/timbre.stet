// Makes the page's sounds, a sample at a time.
import math { tau }
import random

// A hollow trunk rings at several frequencies at once, and the higher ones die away sooner.
data Mode { ratio: F64, loudness: F64, decay_seconds: F64 }

const modes = [
  Mode { ratio: 0.47, loudness: 0.16, decay_seconds: 0.03 },
  Mode { ratio: 1.0, loudness: 0.4, decay_seconds: 0.022 },
  Mode { ratio: 1.58, loudness: 0.2, decay_seconds: 0.013 },
  Mode { ratio: 2.76, loudness: 0.14, decay_seconds: 0.007 },
  Mode { ratio: 4.1, loudness: 0.08, decay_seconds: 0.004 },
]

// One knock is the click of the beak, and then the ring of the wood.
pub fn knock(pitch: F64, sample_rate: F64) -> List<F32> {
  var rng = random.new(1)
  render(0.2, sample_rate, time => {
    click = 0.3 * noise(edit rng) * (-time / 0.0015).exp()
    click + math.sum_of(modes, mode => {
      mode.loudness * (tau * pitch * mode.ratio * time).sin() * (-time / mode.decay_seconds).exp()
    })
  })
}

// How the forest answers a click. It's a smooth wash, since a distinct echo would be heard as
// another knock.
pub fn reverberation(seed: Int, sample_rate: F64) -> List<F32> {
  var rng = random.new(seed)
  var muffled = 0.0
  render(1.2, sample_rate, time => {
    muffled += 0.2 * (noise(edit rng) - muffled)
    muffled * min(time / 0.02, 1.0) * (-time / 0.2).exp()
  })
}

fn noise(edit rng: random.Rng) -> F64 { 2.0 * rng.float() - 1.0 }

fn render(seconds: F64, sample_rate: F64, wave: fn(F64) -> F64) -> List<F32> {
  List.filled_by(
    (seconds * sample_rate).to_int_clamped(0, 1_000_000),
    i => F32(wave(F64(i) / sample_rate)),
  )
}
