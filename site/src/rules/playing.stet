// Turns what the players remember into strokes of a stick. Strokes are all that the speakers sound,
// and all that the judges are given.
import json { Json }
import ./band { Band, Pan }
import ./memory { Beat, Memory, flawless }
import ./tune { Note, Phrase, Tune, Voice }

pub type Musician = arranger | player(Int) | drillmaster

pub Musician is Json

// Those who belong to the yard, which the drillmaster doesn't.
pub fn musicians(band: Band) -> List<Musician> {
  claim result.size == band.players.size + 1 and result[0] == :arranger
  claim every id in 0..band.players.size {
    result[id + 1] == :player(id) and result.has(:player(id))
  }

  [Musician.arranger] + band.ids().map(id => Musician.player(id))
}

// `note` is what was really struck, `cents` is how far out of tune it rang, and `force` is a
// percentage.
pub data Stroke { by: Musician, note: Note, cents: Int, late_ms: Int, force: Int }

// One time through a phrase.
pub data Pass { phrase: Phrase, strokes: List<Stroke> }

pub const arrangers_pan = Pan { number: 0, voice: :tenor }
pub const drillmasters_pan = Pan { number: -1, voice: :tenor, is_chromed: true }

// A number from 0 to 100 that looks random, but is the same each time for the same pair. So a
// recording sounds the same whenever it's played, and a pan's sour notes stay where they are.
fn scatter(one: Int, other: Int) -> Int {
  ((one.floor_mod(101) * 37 + other * 59 + 11) * (other + 7)).floor_mod(101)
}

fn strike(by: Musician, pan: Pan, memory: Memory, written: Note) -> Stroke {
  require written.beat() < memory.beats.size

  pitch = written.pitch + memory.beats[written.beat()].shift()
  Stroke {
    by,
    note: Note { ..written, pitch },
    cents: pan.drift * (scatter(pan.number, pitch) - 50) / 50,
    late_ms: memory.grip.latest_ms * scatter(pan.number, written.step) / 100,
    force: memory.grip.force,
  }
}

// Who struck which note. It leaves out how well they struck it.
pub spec data Sound { by: Musician, voice: Voice, step: Int, pitch: Int }

spec fn sound_of(stroke: Stroke) -> Sound {
  Sound {
    by: stroke.by,
    voice: stroke.note.voice,
    step: stroke.note.step,
    pitch: stroke.note.pitch,
  }
}

pub spec fn sounds(strokes: [Stroke]) -> [Sound] { strokes.map(sound_of) }

spec fn bent(by: Musician, note: Note, beats: [Beat]) -> Sound {
  shift = if beats.get(note.step / 4) is some(:wrong(slip)) { slip.shift } else { 0 }
  Sound { by, voice: note.voice, step: note.step, pitch: note.pitch + shift }
}

// Each written note on a beat that's been taught, once and in order, and bent wherever that beat
// was taught wrong.
pub spec fn as_taught(by: Musician, written: [Note], beats: [Beat]) -> [Sound] {
  written.filter(note => note.step / 4 < beats.size).map(note => bent(by, note, beats))
}

// All that a player should sound with the band.
pub spec fn part_as_taught(band: Band, id: Int, tune: Tune, phrase: Phrase) -> [Sound] {
  player = band.players.get(id) else return []
  pan = player.pan else return []
  as_taught(:player(id), tune.part(phrase, pan.voice), player.memory(phrase).beats)
}

// Whether this pass is these players' parts as they were taught them, and nothing else.
pub spec fn is_played_together(pass: Pass, band: Band, ids: [Int], tune: Tune) -> Bool {
  sounds(pass.strokes) == ids.flat_map(id => part_as_taught(band, id, tune, pass.phrase))
}

// Whether this pass is the melody as one player was taught it, or all of it from the arranger or
// the drillmaster.
pub spec fn is_played_alone(pass: Pass, band: Band, by: Musician, tune: Tune) -> Bool {
  :player(id) = by else return sounds(pass.strokes)
    == as_taught(by, tune.melody(pass.phrase, :tenor), flawless.beats)
  player = band.players.get(id) else return false
  pan = player.pan else return pass.strokes.is_empty()
  sounds(pass.strokes)
    == as_taught(by, tune.melody(pass.phrase, pan.voice), player.memory(pass.phrase).beats)
}

fn play(by: Musician, pan: Pan, memory: Memory, written: [Note]) -> List<Stroke> {
  claim sounds(result) == as_taught(by, written, memory.beats)

  written.filter(note => note.beat() < memory.beats.size).map(note => strike(by, pan, memory, note))
}

fn own_part(band: Band, id: Int, tune: Tune, phrase: Phrase) -> List<Stroke> {
  require band.has_player(id)

  // Every note that they've been taught is played just once, so they can't leave a mistake out.
  claim sounds(result) == part_as_taught(band, id, tune, phrase)

  pan = band.players[id].pan else return []
  play(:player(id), pan, band.players[id].memory(phrase), tune.part(phrase, pan.voice))
}

// These players play a phrase together, each taking their own pan's part.
pub fn together(band: Band, ids: [Int], tune: Tune, phrase: Phrase) -> Pass {
  require ids.all(id => band.has_player(id))
  claim result.phrase == phrase and is_played_together(result, band, ids, tune)

  // This follows from the claim above. It's a step that programme.stet needs for `keeps_apart`.
  claim every stroke in result.strokes { stroke.by is :player(id) and ids.has(id) }

  Pass { phrase, strokes: ids.flat_map(id => own_part(band, id, tune, phrase)) }
}

// One musician plays a phrase's melody alone, as they do in a lesson.
pub fn alone(band: Band, by: Musician, tune: Tune, phrase: Phrase) -> Pass {
  claim result.phrase == phrase and is_played_alone(result, band, by, tune)

  :player(id) = by else {
    tenor = if by == :drillmaster { drillmasters_pan } else { arrangers_pan }
    return Pass { phrase, strokes: play(by, tenor, flawless, tune.melody(phrase, :tenor)) }
  }

  player = band.players[id]
  pan = player.pan else return Pass { phrase, strokes: [] }
  Pass { phrase, strokes: play(by, pan, player.memory(phrase), tune.melody(phrase, pan.voice)) }
}

// The whole band plays the tune as it would for the judges, with each phrase twice over.
pub fn performance(band: Band, tune: Tune) -> List<Pass> {
  claim result.map(pass => pass.phrase) == tune.phrases.flat_map(phrase => [phrase, phrase])
  claim every pass in result { is_played_together(pass, band, band.ids(), tune) }

  tune.phrases
    .flat_map(phrase => [phrase, phrase])
    .map(phrase => together(band, band.ids(), tune, phrase))
}
