// How strongly a frequency is present in these samples.
fn strength(samples: [F32], frequency: F64) -> F64 {
  var across = 0.0, up = 0.0
  for n, sample in samples {
    angle = tau * frequency * F64(n) / F64(sample_rate)
    across += F64(sample) * angle.cos()
    up += F64(sample) * angle.sin()
  }

  (across * across + up * up).sqrt()
}

expect hertz(69) == 440.0 and hertz(57) == 220.0

test "each pan rings at its pitch and the octave above, and not a semitone away" {
  voice = each(Voice.tenor, Voice.seconds, Voice.guitar, Voice.bass)
  samples = pan_samples(voice)
  at = [-1, 0, 1, 12].map(offset => strength(samples, hertz(home_pitch(voice) + offset)))
  expect at[1] > 5.0 * max(at[0], at[2]) and at[3] > 0.4 * at[1]
}

test "every sound starts and ends in silence, and never clips" {
  for samples in Voice.all.map(pan_samples) + [iron_samples()] {
    expect samples[0] == 0.0 and samples[samples.size - 1] == 0.0
    expect samples.all(sample => sample.abs() < 1.0) and samples.any(sample => sample > 0.3)
  }
}
