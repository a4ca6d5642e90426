// Keeps the picture in step with the sound. Whatever is played here, a bird is seen to play.
import ./speaker { Speaker }
import ./strokes { Stroke, Voice }

// A stroke's ripple and chips of bark last this long.
pub const ripple_ms = 700

// These are on the page's clock. `now` moves on only while there's a stroke to show.
var recent = List<Stroke>()
pub var now = 0

fn clock_ms() -> Int { Clock.monotonic_micros() / 1000 }

// Plays strokes after a delay. Returns the moment, on the clock that `now` follows, at which a
// stroke at time 0 is heard.
pub fn play(strokes: [Stroke], delay_ms: Int = 0) -> Int {
  lag = Speaker.play(strokes.map(stroke => stroke.later_by(delay_ms)))
  @now = clock_ms()
  start = @now + delay_ms + lag
  @recent.append(strokes.map(stroke => stroke.later_by(start)))
  start
}

pub fn wait_until(moment: Int) { await sleep(Duration.from_ms(moment - clock_ms())) }

// The player's bird moves with their finger, even if its sound comes later.
pub fn peck() {
  _ = Speaker.play([Stroke { voice: :you, at: 0 }])
  @now = clock_ms()
  @recent.push(Stroke { voice: :you, at: @now })
}

pub fn hush() {
  Speaker.hush()
  @recent.retain(stroke => stroke.at <= @now)
}

// The time since each of a voice's recent strokes. It's negative for one that's still to come.
pub fn ages(voice: Voice) -> List<Int> {
  @recent.filter(stroke => stroke.voice == voice).map(stroke => @now - stroke.at)
}

task animate {
  run while not @recent.is_empty()

  loop {
    _ = await Window.next_frame()
    @now = clock_ms()
    @recent.retain(stroke => @now - stroke.at < ripple_ms)
  }
}
