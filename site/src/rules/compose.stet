// Makes up a calypso from a seed. A phrase is four half bars, each with one chord and one rhythm.
// Until the last moment, pitches are degrees of the major scale, where 0 is the keynote and 7 is an
// octave above it.
import random { Rng }
import ./tune { Note, Phrase, Pitch, Tune, Voice }

const steps_in_cell = 8
const major_scale = [0, 2, 4, 5, 7, 9, 11]
const keynotes = [65, 67, 69, 70]
const lowest_degree = -2
const highest_degree = 9

// Every rhythm has a note in both of its beats, so a mistake on any beat can be heard on any pan.
const melody_rhythms: List<List<Int>> = [
  [0, 3, 6],
  [0, 3, 4, 6],
  [0, 2, 3, 5, 6],
  [0, 1, 3, 4, 6],
  [0, 2, 3, 6],
  [1, 3, 4, 6],
  [0, 2, 4, 5, 7],
]

const closing_rhythms: List<List<Int>> = [[0, 3, 4], [0, 2, 4], [0, 1, 3, 4]]
const strums: List<List<Int>> = [[2, 6], [2, 6], [3, 6]]
const bass_rhythms: List<List<Int>> = [[0, 3, 6], [0, 3, 4, 6], [0, 4, 6]]

const title_starts: List<Text> = [
  "Fire", "Thunder", "Sweetness", "Bacchanal", "Iron", "Moonlight", "Pepper", "Jump Up", "Rain",
]

const title_ends: List<Text> = [
  "on the Hill", "in the Yard", "till Morning", "for Jouvay", "down the Drag", "in the Savannah",
  "for Granny",
]

// Each chord is given by the degree of its root.
fn progressions(phrase: Phrase) -> List<List<Int>> {
  match phrase {
    :intro => [[0, 0, 3, 4], [0, 5, 1, 4], [0, 3, 0, 4]]
    :verse => [[0, 3, 4, 0], [0, 1, 4, 0], [0, 4, 4, 0]]
    :chorus => [[3, 0, 4, 0], [3, 4, 2, 5], [3, 3, 4, 0]]
    :jam => [[1, 4, 0, 0], [0, 4, 3, 0], [1, 4, 4, 0]]
    :minor => [[5, 1, 2, 5], [5, 3, 1, 2], [5, 5, 1, 4]]
    :climax => [[3, 4, 4, 0], [1, 3, 4, 0], [5, 3, 4, 0]]
  }
}

// The tune climbs for its chorus and its climax.
table opening_degree(phrase: Phrase) -> Int {
  :verse or :minor   => 1
  :intro or :jam     => 4
  :chorus or :climax => 7
}

// The tune gains a phrase every second year, until it has all six.
pub table phrases_for(year: Int) -> List<Phrase> {
  1 or 2 => [:intro, :verse, :chorus, :jam]
  3 or 4 => [:intro, :verse, :chorus, :jam, :climax]
  else   => [:intro, :verse, :chorus, :jam, :minor, :climax]
}

pub fn compose(seed: Int, year: Int) -> Tune {
  var rng = random.stream(seed, year)
  keynote = pick(edit rng, keynotes)
  title = "{pick(edit rng, title_starts)} {pick(edit rng, title_ends)}"
  tempo = rng.between(116, 126)
  var written = List<List<Note>>()
  for phrase in Phrase.all { written.push(arrange(edit rng, phrase, keynote)) }

  Tune { title, tempo, phrases: phrases_for(year), written }
}

fn pick<T: Copy>(edit rng: Rng, choices: [T]) -> T {
  rng.choice(choices) else panic("there's nothing to choose from")
}

// One note of a half bar, before it has a key or a position in the phrase.
data Touch { voice: Voice, step: Int, degree: Int }

// A rhythm, and how many degrees the melody moves to reach each of its notes.
data Motif { steps: List<Int>, moves: List<Int> }

fn invent_motif(edit rng: Rng, rhythms: [List<Int>]) -> Motif {
  steps = pick(edit rng, rhythms)
  direction = pick(edit rng, [-1, 1])
  var moves = List<Int>()
  for _ in steps {
    moves.push(direction * pick(edit rng, [1, 1, 2, 2, 0, -1, -2]))
  }

  Motif { steps, moves }
}

// The opening motif comes back over the third chord, which is what makes a phrase easy to hum.
fn arrange(edit rng: Rng, phrase: Phrase, keynote: Pitch) -> List<Note> {
  chords = pick(edit rng, progressions(phrase))
  call = invent_motif(edit rng, melody_rhythms)
  motifs = [
    call,
    invent_motif(edit rng, melody_rhythms),
    call,
    invent_motif(edit rng, closing_rhythms),
  ]
  strum = pick(edit rng, strums)
  walk = pick(edit rng, bass_rhythms)

  var notes = List<Note>(), degree = opening_degree(phrase)
  for cell, chord in chords {
    if cell == 2 { degree = opening_degree(phrase) }
    melody = sing(motifs[cell], chord, edit degree)
    for touch in melody + harmony(melody, chord) + strummed(strum, chord) + walked(walk, chord) {
      step = cell * steps_in_cell + touch.step
      notes.push(Note { voice: touch.voice, step, pitch: pitch_of(touch.degree, keynote) })
    }
  }

  notes
}

// Only a quick note between two others may leave the chord.
fn sing(motif: Motif, chord: Int, edit degree: Int) -> List<Touch> {
  var touches = List<Touch>()
  for at, step in motif.steps {
    move = motif.moves[at]
    turned = if lowest_degree < degree + move < highest_degree { move } else { -move }
    degree = (degree + turned).clamp(lowest_degree, highest_degree)
    is_passing = at > 0 and motif.steps.get(at + 1) == step + 1
    if not is_passing {
      degree = nearest_in_chord(degree, chord, prefers_up: turned > 0)
    }

    touches.push(Touch { voice: :tenor, step, degree })
  }

  touches
}

fn is_in_chord(degree: Int, chord: Int) -> Bool { (degree - chord).floor_mod(7) is 0 | 2 | 4 }

// No degree is more than one away from a note of the chord.
fn nearest_in_chord(degree: Int, chord: Int, prefers_up: Bool = false) -> Int {
  toward = if prefers_up and degree < highest_degree or degree <= lowest_degree { 1 } else { -1 }
  [degree, degree + toward].first_where(near => is_in_chord(near, chord)) else (degree - toward)
}

fn harmony(melody: [Touch], chord: Int) -> List<Touch> {
  melody.map(touch => {
    third_below = touch.degree - 2
    is_passing = not is_in_chord(touch.degree, chord)
    degree = if is_passing { third_below } else { nearest_in_chord(third_below, chord) }
    Touch { ..touch, voice: :seconds, degree }
  })
}

// The guitar pans strike the chord's third and fifth, in the octave below the keynote.
fn strummed(steps: [Int], chord: Int) -> List<Touch> {
  steps.flat_map(step => [2, 4].map(above => Touch {
    voice: :guitar,
    step,
    degree: (chord + above) % 7 - 7,
  }))
}

fn walked(steps: [Int], chord: Int) -> List<Touch> {
  root = if chord > 3 { chord - 21 } else { chord - 14 }
  steps.map(step => Touch { voice: :bass, step, degree: if step == 6 { root + 4 } else { root } })
}

fn pitch_of(degree: Int, keynote: Pitch) -> Pitch {
  keynote + 12 * degree.floor_div(7) + major_scale[degree.floor_mod(7)]
}
