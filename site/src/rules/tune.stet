// What a tune is made of. compose.stet makes one up.
import json { Json }

pub const beats_in_phrase = 8
pub const steps_in_beat = 4
pub const steps_in_phrase = beats_in_phrase * steps_in_beat

// A step is a sixteenth note, counted from the start of its phrase.
pub type Step = Int where 0 <= it < steps_in_phrase

// A pitch is a MIDI number, so 60 is middle C and each semitone adds one.
pub type Pitch = Int

// The kinds of pan. Each has its own part in the tune, and `octave` says how far below the tenor it
// plays the melody in a lesson.
pub table Voice | label: Str | role: Str                     | octave: Int {
  tenor         | "Tenor"    | "carries the melody"          | 0
  seconds       | "Seconds"  | "harmonizes under the melody" | 0
  guitar        | "Guitar"   | "strums the chords"           | 1
  bass          | "Bass"     | "walks underneath it all"     | 2
}

pub table Phrase | label: Str {
  intro          | "Intro"
  verse          | "Verse"
  chorus         | "Chorus"
  jam            | "Jam"
  minor          | "Minor"
  climax         | "Climax"
}

pub const phrase_count = 6

pub Voice is Json
pub Phrase is Json

pub data Note { voice: Voice, step: Step, pitch: Pitch }

pub fn Note.beat(self) -> Int { @step / steps_in_beat }

// `phrases` are the ones in this year's arrangement, and `written` has every part of every phrase.
pub data Tune { title: Text, tempo: Int, phrases: List<Phrase>, written: List<List<Note>> }
  where written.size == phrase_count

pub fn Tune.notes(self, phrase: Phrase) -> [Note] { @written[Int(phrase)] }

pub fn Tune.part(self, phrase: Phrase, voice: Voice) -> List<Note> {
  claim result == @written[Int(phrase)].filter(note => note.voice == voice)

  @notes(phrase).filter(note => note.voice == voice)
}

// A phrase is passed on as its melody, which each pan plays in its own range.
pub fn Tune.melody(self, phrase: Phrase, voice: Voice) -> List<Note> {
  spec tenors = @part(phrase, :tenor)
  claim result.size == tenors.size
  claim every at, note in result {
    note.voice == voice
      and note.step == tenors[at].step
      and note.pitch + 12 * voice.octave == tenors[at].pitch
  }

  @part(phrase, :tenor).map(note => Note { ..note, voice, pitch: note.pitch - 12 * voice.octave })
}
