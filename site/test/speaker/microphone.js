// Runs in the page before its own script. It gives the page an audio context that records in place
// of playing, and notes each sound that the page starts. The nodes are all Chromium's own.
{
  const recordedSeconds = 40
  const hertz = (pitch) => 440 * 2 ** ((pitch - 69) / 12)
  const outputs = new Map()
  const started = []
  let context

  // The sound's clock stands still between these two times on the page's.
  let soundHeld = { from: 0, until: 0 }
  const unheldTime = (now = performance.now()) =>
    Math.min(now, soundHeld.from) + Math.max(now - soundHeld.until, 0)

  // Like a phone's, it's suspended until the page resumes it.
  window.AudioContext = class extends OfflineAudioContext {
    #born = unheldTime()
    #state = "suspended"

    constructor({ sampleRate }) {
      super(2, recordedSeconds * sampleRate, sampleRate)
      context = this
    }

    get currentTime() { return (unheldTime() - this.#born) / 1000 }
    get state() { return this.#state }
    async resume() { this.#state = "running" }
  }

  // A page that's slow or held up runs its timers late.
  let pageHeldUntil = 0, shortestTimer = 0
  const { setTimeout } = window
  window.setTimeout = (code, ms = 0) =>
    setTimeout(code, Math.max(ms, shortestTimer, pageHeldUntil - performance.now()))

  // Each caption, and when it appeared on the sound's clock. Its text is null once the playing ends.
  const captions = []
  new MutationObserver(() => {
    const text = document.querySelector(".caption")?.textContent ?? null
    if (text !== (captions.at(-1)?.text ?? null)) captions.push({ text, time: context.currentTime })
  }).observe(document, { subtree: true, childList: true, characterData: true })

  const { connect } = AudioNode.prototype
  AudioNode.prototype.connect = function (to, ...rest) {
    outputs.set(this, [...(outputs.get(this) ?? []), to])
    return connect.call(this, to, ...rest)
  }

  const { start } = AudioBufferSourceNode.prototype
  AudioBufferSourceNode.prototype.start = function (time = 0, ...rest) {
    started.push({ source: this, time, notice: time - context.currentTime })
    return start.call(this, time, ...rest)
  }

  // The amplitude of one frequency in these samples.
  function strength(samples, frequency) {
    const turn = (2 * Math.PI * frequency) / context.sampleRate
    let across = 0, up = 0
    for (let n = 0; n < samples.length; n++) {
      across += samples[n] * Math.cos(turn * n)
      up += samples[n] * Math.sin(turn * n)
    }

    return (2 * Math.hypot(across, up)) / samples.length
  }

  // A buffer's pitch is found by listening to it, and not by asking the page.
  const pitches = new Map()
  function pitchOf(buffer) {
    if (!pitches.has(buffer)) {
      const samples = buffer.getChannelData(0)
      const strengths = Array.from({ length: 110 }, (_, pitch) => strength(samples, hertz(pitch)))
      pitches.set(buffer, strengths.indexOf(Math.max(...strengths)))
    }

    return pitches.get(buffer)
  }

  // The gain from a node to the loudspeakers, leaving out the echo. It's 0 if there's no way there.
  function gainFrom(node) {
    if (node === context.destination) return 1
    if (node instanceof ConvolverNode) return 0
    const onward = (outputs.get(node) ?? []).reduce((sum, next) => sum + gainFrom(next), 0)
    return onward * (node instanceof GainNode ? node.gain.value : 1)
  }

  let channels
  const between = (samples, from, to) =>
    samples.subarray(Math.round(from * context.sampleRate), Math.round(to * context.sampleRate))

  window.microphone = {
    now: () => context.currentTime,
    isAwake: () => context.state === "running",
    captions: () => captions,
    slowPage(seconds) { shortestTimer = 1000 * seconds },
    holdPage(seconds) { pageHeldUntil = performance.now() + 1000 * seconds },

    holdSound(seconds) {
      soundHeld = { from: performance.now(), until: performance.now() + 1000 * seconds }
    },

    sounds: () =>
      started.map(({ source, time, notice }) => {
        const speed = (source.playbackRate.value * source.buffer.sampleRate) / context.sampleRate
        const home = pitchOf(source.buffer)
        const cents = 100 * home + source.detune.value + 1200 * Math.log2(speed)
        return { time, notice, home, cents, gain: gainFrom(source) }
      }),

    // This ends the recording, and has to come before the two below.
    async render() {
      const recording = await context.startRendering()
      channels = [0, 1].map((ear) => recording.getChannelData(ear))
    },

    peak: (from = 0, to = recordedSeconds) =>
      Math.max(...channels.map((samples) =>
        between(samples, from, to).reduce((most, sample) => Math.max(most, Math.abs(sample)), 0))),

    strengthAt: (time, cents) =>
      Math.max(...channels.map((samples) =>
        strength(between(samples, time, time + 0.12), hertz(cents / 100)))),
  }
}
