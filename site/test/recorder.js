// Stands in for the sound card. The page builds its real Web Audio graph on this, and the test reads
// the samples that come out. Its clock moves only when the test says, so a busy machine can't
// change what's heard.
window.AudioContext = class extends OfflineAudioContext {
  // A browser may start a context suspended, and then it's silent until the page resumes it.
  #is_resumed = false;
  #rendering = null;

  constructor() {
    super({ numberOfChannels: 2, sampleRate: 48000, length: 10 * 48000 });
    window.recorder = this;
  }

  get state() { return this.#is_resumed ? "running" : "suspended"; }
  get outputLatency() { return 0.4; }
  async resume() { this.#is_resumed = true; }

  #go() {
    if (!this.#is_resumed) throw new Error("the page never resumed its sound");
    if (this.#rendering) super.resume(); else this.#rendering = this.startRendering();
  }

  // Web Audio can only stop at the end of a block, so use a multiple of 8 ms.
  async playUntil(ms) {
    const reached = this.suspend(ms / 1000);
    this.#go();
    await reached;
  }

  // Plays to the end. For each ear, gives its loudest sample, the millisecond at which each knock on
  // that side begins, and the first one's pitch. The other side and the wash are too faint to count.
  async listen() {
    this.#go();
    const sound = await this.#rendering;
    return [0, 1].map(side => {
      const knocks = [];
      let peak = 0;
      sound.getChannelData(side).forEach((sample, index) => {
        const ms = Math.floor(index * 1000 / sound.sampleRate);
        if (Math.abs(sample) > 0.22 && ms > (knocks.at(-1) ?? -Infinity) + 40) knocks.push(ms);
        peak = Math.max(peak, Math.abs(sample));
      });
      return { knocks, peak, pitch: knocks.length ? pitch_of(sound, side, knocks[0]) : null };
    });
  }
};

// The strongest frequency in the 50 ms after a knock, to the nearest 20 Hz.
function pitch_of(sound, side, ms) {
  const samples = sound.getChannelData(side).subarray(ms * 48, (ms + 50) * 48);
  const strength = hertz => Math.hypot(...[Math.sin, Math.cos].map(wave =>
    samples.reduce((sum, sample, i) => sum + sample * wave(2 * Math.PI * hertz * i / 48000), 0)));
  const pitches = Array.from({ length: 100 }, (_, i) => 20 * (i + 1));
  return pitches.reduce((best, hertz) => strength(hertz) > strength(best) ? hertz : best);
}
