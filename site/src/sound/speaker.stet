// Sounds strokes through Web Audio. It's behind a port so that tests can listen to it.
import browser
import ../rules/playing { Stroke }
import ../rules/tune { Voice, steps_in_phrase }
import ./timbre

pub port Speaker {
  // Stops what's sounding, and starts a new clock at zero.
  restart()

  // That clock's time, which stands still while the sound is interrupted. It's none if there's been
  // no sound since the restart.
  time_played() -> Duration?

  // Plays one pass of a phrase, `from` this many seconds on that clock. If it's too late for that,
  // the clock is put back, so that the pass is still heard whole.
  sound(strokes: [Stroke], from: F64, step_seconds: F64, has_iron: Bool)
  set_muted(is_muted: Bool)
}

// The browser needs a moment's notice of a sound.
pub const lead = 120ms

const volume = 0.9

// How hard the iron is struck on each step of a beat.
const iron_pattern = [0.1, 0.0, 0.05, 0.07]

// How loud each kind of pan is, and where it stands from left to right.
table placing(voice: Voice) -> (F64, F64) {
  :tenor   => (0.5, -0.2)
  :seconds => (0.36, 0.35)
  :guitar  => (0.3, -0.45)
  :bass    => (0.62, 0.05)
}

// How far the pan's one recording has to be bent to sound this stroke.
fn cents_from_home(stroke: Stroke) -> Int {
  100 * (stroke.note.pitch - timbre.home_pitch(stroke.note.voice)) + stroke.cents
}

fn level_of(stroke: Stroke) -> F64 { placing(stroke.note.voice).0 * F64(stroke.force) / 100.0 }

fn seconds_into_pass(stroke: Stroke, step_seconds: F64) -> F64 {
  F64(stroke.note.step) * step_seconds + F64(stroke.late_ms) / 1000.0
}

data Rig {
  context: AudioContext,
  mix: GainNode,
  output: GainNode,
  pans: List<AudioBuffer>,
  iron: AudioBuffer,
}

fn buffer_of(context: AudioContext, channels: [List<F32>]) -> AudioBuffer {
  buffer = context.create_buffer(channels.size, channels[0].size, timbre.sample_rate)
  for channel, samples in channels { buffer.copy_to_channel(samples, channel) }

  buffer
}

// The compressor lets one player be heard clearly and twelve play without distorting.
fn build_rig() -> Rig {
  context = AudioContext(sample_rate: timbre.sample_rate)
  (mix, output) = (GainNode(context), GainNode(context, gain: volume))
  compressor = DynamicsCompressorNode(context, threshold: -14, knee: 12, ratio: 8, attack: 0.002)
  echo = ConvolverNode(context, buffer: buffer_of(context, [0, 1].map(timbre.echo_samples)))
  echo_level = GainNode(context, gain: 0.3)
  mix.connect(compressor)
  mix.connect(echo)
  echo.connect(echo_level)
  echo_level.connect(compressor)
  compressor.connect(output)
  output.connect(context.destination)
  pans = Voice.all.map(voice => buffer_of(context, [timbre.pan_samples(voice)]))
  Rig { context, mix, output, pans, iron: buffer_of(context, [timbre.iron_samples()]) }
}

// Everything that's played since one restart goes through one fader, so it can all be stopped at
// once. `made` and `zero` are times on the context's clock.
data Take { fader: GainNode, sections: List<StereoPannerNode>, made: F64, zero: F64 }

fn Rig.new_take(self) -> Take {
  fader = GainNode(@context)
  fader.connect(@mix)
  sections = Voice.all.map(voice => StereoPannerNode(@context, pan: placing(voice).1))
  for section in sections { section.connect(fader) }

  made = @context.current_time
  Take { fader, sections, made, zero: made + lead.float_seconds() }
}

fn Rig.hit(self, buffer: AudioBuffer, cents: Int, level: F64, time: F64, into: AudioNode) {
  source = AudioBufferSourceNode(@context, buffer: buffer, detune: cents)
  gain = GainNode(@context, gain: level)
  source.connect(gain)
  gain.connect(into)
  source.start(time)
}

// A browser allows sound only after a click or a key press, so the rig is built when it's first
// needed.
var built: Rig? = none
var latest: Take? = none
var loudness = volume

fn begin_take() {
  if @built is none and window.supports("AudioContext") { @built = build_rig() }
  rig = @built else return
  if rig.context.state != :running { wake(rig.context) }
  rig.output.gain.value = @loudness
  if @latest is some(ending) {
    ending.fader.gain.set_target_at_time(0, rig.context.current_time, 0.03)
  }

  @latest = rig.new_take()
}

// A phone suspends the sound when it takes a call. If it can't be resumed, the game goes on
// silently.
action wake(context: AudioContext) {
  restart if running

  await context.resume() catch _ {}
}

fn schedule(strokes: [Stroke], from: F64, step_seconds: F64, has_iron: Bool) {
  rig = @built else return
  current = @latest else return
  start = max(current.zero + from, rig.context.current_time + lead.float_seconds())
  @latest = Take { ..current, zero: start - from }
  for stroke in strokes {
    section = Int(stroke.note.voice)
    time = start + seconds_into_pass(stroke, step_seconds)
    rig.hit(
      rig.pans[section],
      cents_from_home(stroke),
      level_of(stroke),
      time,
      current.sections[section],
    )
  }

  if not has_iron { return }
  for step in 0..steps_in_phrase {
    level = iron_pattern[step % iron_pattern.size]
    if level > 0.0 {
      rig.hit(rig.iron, 0, level, start + F64(step) * step_seconds, current.fader)
    }
  }
}

fn time_into_take() -> Duration? {
  (now, current) = ((try @built).context.current_time, try @latest)
  if now > current.made { Duration.from_float_seconds(now - current.zero) } else { none }
}

fn set_loudness(level: F64) {
  @loudness = level
  if @built is some(rig) { rig.output.gain.value = level }
}

pub data WebAudio {}

pub WebAudio is Speaker {
  fn restart(self) { begin_take() }

  fn time_played(self) -> Duration? { time_into_take() }

  fn sound(self, strokes: [Stroke], from: F64, step_seconds: F64, has_iron: Bool) {
    schedule(strokes, from, step_seconds, has_iron)
  }

  fn set_muted(self, is_muted: Bool) {
    set_loudness(if is_muted { 0.0 } else { volume })
  }
}
