// How figures and lists are written on the page.
import ./rules/band { Band }
import ./rules/memory { Memory }
import ./rules/people { Person }
import ./rules/plan { name_of }
import ./rules/programme { Cue, Programme }
import ./rules/tune { beats_in_phrase }

pub fn dollars(amount: Int) -> Text { "${amount.with_commas()}" }

// Such as "Asha, Kerwin and Marva".
pub fn names(band: Band, ids: [Int]) -> Text {
  var all = ids.map(id => band.name(id))
  last = all.pop() else return "nobody"
  if all.is_empty() { last } else { "{all.join(", ")} and {last}" }
}

pub fn talents(person: Person) -> Text { "{person.ear.name} ear · teaches {person.seats}" }

pub fn knowledge(memory: Memory) -> Text {
  "{memory.beats.size} of {beats_in_phrase} beats, {memory.wrong_count()} wrong"
}

// What a lesson does to a memory, in a few words.
pub fn change(had: Memory, has: Memory) -> Text {
  gained = has.beats.size - had.beats.size
  var mended = 0, spoiled = 0
  for at, beat in has.beats {
    before = had.beats.get(at) else :right
    if beat == before { continue }
    if beat == :right { mended += 1 } else { spoiled += 1 }
  }

  var parts = List<Text>()
  if gained > 0 { parts.push("+{gained.with_noun("beat", "beats")}") }
  if mended > 0 { parts.push("{mended} mended") }
  if spoiled > 0 { parts.push("{spoiled} wrong") }
  if parts.is_empty() { "nothing new" } else { parts.join(", ") }
}

pub fn caption(cue: Cue, playing: Programme) -> Text {
  band = playing.band
  phrase = "the {cue.pass.phrase.name}"
  match cue.occasion {
    :solo(musician) => "{name_of(band, musician)} plays {phrase}"
    :call(teacher, pupils) => "{name_of(band, teacher)} shows {names(band, pupils)} {phrase}"
    :answer(lesson) => "{band.name(lesson.pupil)} plays it back"
    :gig => "Meanwhile, {names(band, playing.away)} play {phrase} at the gig"
    :run_through => "The yard runs through {phrase}"
  }
}
