// Plays strokes through Web Audio. It's behind a port so that a test can listen in.
import browser
import ./strokes { Stroke, Voice }
import ./timbre

pub port Speaker {
  // Each stroke's time is counted from now. Returns how many milliseconds later than that it will
  // be heard, which can be a good part of a second over Bluetooth. Strokes that are all due at once
  // are heard with the press that's under way, or never.
  play(strokes: [Stroke]) -> Int

  // Cancels the strokes that haven't been heard yet.
  hush()
}

// Strokes go into `forest`. Each voice has its sound in `knocks`.
type Studio { context: AudioContext, forest: GainNode, knocks: List<AudioBuffer> }

// A browser allows sound only after a click or a key press, so this is made for the first stroke.
var studio: Studio? = none

// The outputs that the strokes played since the last hush go through, one for each voice.
var channels = List<StereoPannerNode>()

pub data WebSpeaker {}

pub WebSpeaker is Speaker {
  fn play(self, strokes: [Stroke]) -> Int { schedule(strokes) }
  fn hush(self) { disconnect() }
}

fn schedule(strokes: [Stroke]) -> Int {
  if @studio is none and window.supports("AudioContext") { @studio = open_studio() }
  context = @studio?.context else return 0
  if context.state == :running {
    start(strokes)
  } else if strokes.all(stroke => stroke.at == 0) {
    start_during_press(context, strokes)
  } else {
    wake(context)
    start(strokes)
  }

  if not context.supports("outputLatency") { return 0 }
  (context.output_latency * 1000.0).to_int_clamped(0, 500)
}

// A suspended context would keep a tap's knock until whatever woke it, so the knock waits here.
action start_during_press(context: AudioContext, strokes: List<Stroke>) {
  restart if running

  await context.resume() catch _ { return }
  start(strokes)
}

// A touch allows sound only as the finger lifts. Some presses never do, and the next one ends their
// wait.
task follow_press {
  run while start_during_press.running

  context = @studio?.context else return
  window.on_pointerup(_ => wake(context), capture: true)
  window.on_pointerdown(_ => start_during_press.stop(), capture: true)
  window.on_keydown(_ => start_during_press.stop(), capture: true)
}

fn start(strokes: [Stroke]) {
  Studio { context, forest, knocks } = @studio else return
  if @channels.is_empty() {
    @channels = Voice.all.map(voice => open_channel(context, forest, voice))
  }

  // The audio clock keeps the gaps exact, however busy the page is.
  now = context.current_time
  for stroke in strokes {
    source = AudioBufferSourceNode(context, buffer: knocks[Int(stroke.voice)])
    source.connect(@channels[Int(stroke.voice)])
    source.start(now + F64(stroke.at) / 1000.0)
  }
}

fn disconnect() {
  start_during_press.stop()
  for channel in @channels { channel.disconnect() }
  @channels = []
}

// A phone suspends its sound after a call, or when the screen has been locked.
action wake(context: AudioContext) {
  overlap if running

  await context.resume() catch _ { return }
}

fn open_channel(context: AudioContext, forest: GainNode, voice: Voice) -> StereoPannerNode {
  channel = StereoPannerNode(context, pan: voice.pan)
  channel.connect(forest)
  channel
}

fn open_studio() -> Studio {
  context = AudioContext(latency_hint: :interactive)
  rate = context.sample_rate

  // This leaves room for both birds to strike at once.
  forest = GainNode(context, gain: 0.7)
  forest.connect(context.destination)

  wash = buffer_of([timbre.reverberation(1, rate), timbre.reverberation(2, rate)], rate)
  (reverb, distance) = (ConvolverNode(context, buffer: wash), GainNode(context, gain: 0.45))
  forest.connect(reverb)
  reverb.connect(distance)
  distance.connect(context.destination)

  knocks = Voice.all.map(voice => buffer_of([timbre.knock(voice.pitch, rate)], rate))
  Studio { context, forest, knocks }
}

fn buffer_of(sides: [List<F32>], sample_rate: F64) -> AudioBuffer {
  buffer =
    AudioBuffer(length: sides[0].size, number_of_channels: sides.size, sample_rate: sample_rate)
  for side, samples in sides { buffer.copy_to_channel(samples, side) }
  buffer
}
