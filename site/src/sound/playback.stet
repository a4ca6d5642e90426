// Plays rhythms back one after another, and says which is sounding so that a view can follow it.
import ./drumming
import ./strokes { Stroke }

pub table Part | label: Str {
  woodpecker   | "Woodpecker"
  you          | "You"
  together     | "Together"
  pattern      | "Pattern"
}

// What a pass is, for the view that follows it. An echo's journey numbers its rhythms from 0.
pub type Cue = part(Part) | step(Int)

// The strokes' times are counted from the start of the pass.
pub data Pass { cue: Cue, strokes: List<Stroke> }

const lead_in_ms = 300
const tail_ms = 600

// What's sounding, and the moment when its pass began.
var current: (Cue, Int)? = none

pub live part: Part? = if @current is some((:part(sounding), _)) { sounding } else { none }
pub live step: Int? = if @current is some((:step(sounding), _)) { sounding } else { none }
pub live elapsed_ms: Int? = @current.map(((_, start)) => drumming.now - start)

pub action play(passes: List<Pass>) {
  restart if running

  drumming.hush()
  for pass in passes {
    start = drumming.play(pass.strokes, delay_ms: lead_in_ms)
    @current = (pass.cue, start)
    await drumming.wait_until(
      start + (pass.strokes.map(stroke => stroke.at).max() else 0) + tail_ms
    )
  }

  @current = none
}

pub fn stop() {
  play.stop()
  drumming.hush()
  @current = none
}
