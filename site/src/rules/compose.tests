import ./tune { beats_in_phrase }

test "a seed gives the same tune each time, and a new one each year" {
  expect compose(7, 1) == compose(7, 1)
  expect compose(7, 1).written != compose(7, 2).written
  expect compose(7, 1).written != compose(8, 1).written
}

expect [1, 2, 3, 4, 5, 9].map(year => compose(7, year).phrases.size) == [4, 4, 5, 5, 6, 6]

test "every pan has a note on every beat, so no mistake is silent" (seed: u32) {
  tune = compose(seed, 5)
  for phrase in tune.phrases {
    for voice in Voice.all {
      beats = Set.of(tune.part(phrase, voice).map(note => note.beat()))
      expect beats.size == beats_in_phrase
    }
  }
}

test "a tune stays in one key, and in the range of real pans" (seed: u32) {
  notes = compose(seed, 5).written.flat_map(phrase => phrase)
  expect keynotes.any(key => notes.all(note => major_scale.has((note.pitch - key).floor_mod(12))))
  for note in notes {
    expect match note.voice {
      :tenor => 60 <= note.pitch <= 88
      :seconds => 54 <= note.pitch <= 85
      :guitar => 50 <= note.pitch <= 70
      :bass => 34 <= note.pitch <= 58
    }
  }
}

test "a slip of one or two semitones never lands on another written note" (seed: u32) {
  for notes in compose(seed, 5).written {
    for note in notes {
      together = notes.filter(other => other.voice == note.voice and other.step == note.step)
      expect together.count(other => (other.pitch - note.pitch).abs() <= 2) == 1
    }
  }
}

test "in a lesson, a bass plays the melody two octaves down" {
  tune = compose(7, 1)
  on_tenor = tune.part(:verse, :tenor).map(note => (note.step, note.pitch - 24))
  expect tune.melody(:verse, :bass).map(note => (note.step, note.pitch)) == on_tenor
}

test "a melody that reaches the top of its range doesn't climb on from there" {
  expect compose(2567110768, 5).written.all(notes => notes.all(note => note.pitch <= 88))
}
