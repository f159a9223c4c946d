// Works out the sound of a struck pan, sample by sample.
import math { tau }
import random
import ../rules/tune { Pitch, Voice }

pub const sample_rate = 44_100

// One mode of the ringing steel. `ratio` is its frequency over the note's, it swells in `rise`
// seconds, and it fades over `fade` of the pan's ring.
data Partial { ratio: F64, level: F64, rise: F64, fade: F64 }

// A tuner hammers each note so that it also rings an octave and a twelfth above. Those draw their
// energy from the lowest mode and bloom just after the stroke, which is what makes a pan sound like
// a pan. The near twins beat slowly against them, and the last two are the clang of the skirt.
const pan_partials = [
  Partial { ratio: 1.0, level: 1.0, rise: 0.002, fade: 1.0 },
  Partial { ratio: 2.0, level: 0.85, rise: 0.018, fade: 0.75 },
  Partial { ratio: 2.007, level: 0.25, rise: 0.03, fade: 0.9 },
  Partial { ratio: 3.0, level: 0.36, rise: 0.026, fade: 0.45 },
  Partial { ratio: 4.012, level: 0.2, rise: 0.02, fade: 0.32 },
  Partial { ratio: 5.03, level: 0.07, rise: 0.01, fade: 0.2 },
  Partial { ratio: 2.76, level: 0.16, rise: 0.001, fade: 0.06 },
  Partial { ratio: 6.71, level: 0.1, rise: 0.001, fade: 0.05 },
]

// The iron is a car's brake drum, whose modes have nothing to do with each other.
const iron_partials = [
  Partial { ratio: 1.0, level: 1.0, rise: 0.0003, fade: 1.0 },
  Partial { ratio: 1.59, level: 0.8, rise: 0.0003, fade: 0.7 },
  Partial { ratio: 2.31, level: 0.6, rise: 0.0003, fade: 0.5 },
  Partial { ratio: 3.43, level: 0.5, rise: 0.0003, fade: 0.3 },
]

// Each pan is rendered once, at the middle of its range, and sped up or slowed down for other
// notes.
pub table home_pitch(voice: Voice) -> Pitch {
  :tenor   => 74
  :seconds => 68
  :guitar  => 60
  :bass    => 45
}

table ring_seconds(voice: Voice) -> F64 {
  :tenor   => 0.26
  :seconds => 0.3
  :guitar  => 0.22
  :bass    => 0.27
}

fn hertz(pitch: Pitch) -> F64 { 440.0 * 2.0.pow(F64(pitch - 69) / 12.0) }

fn sample_count(seconds: F64) -> Int {
  (seconds * F64(sample_rate)).to_int() else panic("too long")
}

fn Partial.at(self, time: F64, frequency: F64, ring: F64) -> F64 {
  envelope = (1.0 - (-time / @rise).exp()) * (-time / (@fade * ring)).exp()
  @level * envelope * (tau * @ratio * frequency * time).sin()
}

fn render(partials: [Partial], frequency: F64, ring: F64) -> List<F32> {
  count = sample_count(5.0 * ring)
  loudest = partials.sum(partial => partial.level)
  List.filled_by(count, n => {
    time = F64(n) / F64(sample_rate)

    // The tail is brought right down to silence, so that it ends without a click.
    tail = min(5.0 * F64(count - 1 - n) / F64(count), 1.0)
    F32(tail * partials.sum(partial => partial.at(time, frequency, ring)) / loudest)
  })
}

pub fn pan_samples(voice: Voice) -> List<F32> {
  render(pan_partials, hertz(home_pitch(voice)), ring_seconds(voice))
}

pub fn iron_samples() -> List<F32> { render(iron_partials, 1870.0, 0.022) }

// The echo off the hillside is noise that dies away. Each ear gets its own.
pub fn echo_samples(ear: Int) -> List<F32> {
  var rng = random.new(ear)
  count = sample_count(1.2)
  List.filled_by(count, n => F32((2.0 * rng.float() - 1.0) * (-7.0 * F64(n) / F64(count)).exp()))
}
