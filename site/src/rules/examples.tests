// Small tunes, bands and lessons whose results can be worked out by hand.
import ./band { Band }
import ./memory { Beat, Memory, Slip }
import ./plan { Pairing }
import ./tune { Note, Phrase, Tune, Voice, phrase_count }

// One phrase, in which each of the four pans has one note on each of the eight beats.
pub fn plain_tune() -> Tune {
  var notes = List<Note>()
  for beat in 0..8 {
    for voice in Voice.all {
      notes.push(Note { voice, step: beat * 4, pitch: 72 - 12 * Int(voice) + beat })
    }
  }

  Tune { title: "Scales", tempo: 120, phrases: [:intro], written: List.filled(phrase_count, notes) }
}

// Reads a memory such as "..+.", where a dot is a right beat and a plus is a semitone too high.
pub fn knowing(beats: Str) -> Memory {
  slip = Beat.wrong(Slip { shift: 1, by: 0, evening: 0 })
  Memory {
    beats: beats.bytes.map(mark => if mark == '+' { slip } else { Beat.right }),
    grip: :steady,
  }
}

// The founders, of whom the first few know this much of the intro.
pub fn band_knowing(intros: [Str]) -> Band {
  var band = Band()
  for id, beats in intros {
    if not beats.is_empty() { remember(edit band, id, :intro, knowing(beats)) }
  }

  band
}

pub fn remember(edit band: Band, id: Int, phrase: Phrase, take memory: Memory) {
  var memories = band.players.map(player => player.memories)
  memories[id][Int(phrase)] = memory
  band = band.after_playing(memories, List.filled(memories.size, 0))
}

// One player teaches another the intro.
pub fn from_player(teacher: Int, pupil: Int) -> Pairing {
  Pairing { teacher: :player(teacher), pupil, phrase: :intro }
}

pub fn from_arranger(pupil: Int, phrase: Phrase = :intro) -> Pairing {
  Pairing { teacher: :arranger, pupil, phrase }
}
