// How figures and lists are written on the page.
import ./rules/advice { Obstacle }
import ./rules/band { Band }
import ./rules/evening { Evening }
import ./rules/game { Game }
import ./rules/memory { Memory, Shift }
import ./rules/people { Person }
import ./rules/plan { Pairing, name_of, place_price }
import ./rules/playing { Musician }
import ./rules/programme { Cue }
import ./rules/tune { beats_in_phrase }

pub fn dollars(amount: Int) -> Text { "${amount.with_commas()}" }

// Marks are kept in tenths of a point.
pub fn points(tenths: Int) -> Text { "{tenths / 10}.{tenths % 10}" }

pub table ordinal(placing: Int) -> Text {
  1    => "1st"
  2    => "2nd"
  3    => "3rd"
  else => "{placing}th"
}

// Such as "Asha, Kerwin and Marva".
fn listed(take items: List<Text>) -> Text {
  last = items.pop() else return "nobody"
  if items.is_empty() { last } else { "{items.join(", ")} and {last}" }
}

pub fn names(band: Band, ids: [Int]) -> Text { listed(ids.map(id => band.name(id))) }

// A musician's name, to begin a sentence with.
pub fn subject(band: Band, musician: Musician) -> Text {
  if musician == :drillmaster { "The drillmaster" } else { name_of(band, musician) }
}

fn set_aside(lessons: Int, places: Int = 0) -> Text {
  var parts = List<Text>()
  if lessons > 0 { parts.push(lessons.with_noun("lesson", "lessons")) }
  if places > 0 { parts.push(places.with_noun("place", "places")) }
  "{listed(parts)} {if lessons + places == 1 { "is" } else { "are" }} set aside for the gig."
}

// Each pupil is named once, however many lessons or places they lost.
fn dropped(band: Band, pupils: [Int], noun: Str = "lesson") -> Text {
  whose = band.ids().filter(id => pupils.has(id)).map(id => "{band.name(id)}'s")
  "{listed(whose)} {noun}{if pupils.size == 1 { "" } else { "s" }} didn't come back."
}

// How much the gig has set aside, or else, once it's off, whose lessons and places were lost.
pub fn set_aside_notice(game: Game) -> Text? {
  if not game.set_aside.is_empty() {
    places = game.set_aside.count(pairing => pairing.is_place())
    return set_aside(game.set_aside.size - places, places: places)
  }

  if game.is_gig_booked() { return none }
  lost = game.dropped.value
  var lines = List<Text>()
  if not lost.lessons.is_empty() { lines.push(dropped(game.band, lost.lessons)) }
  if not lost.places.is_empty() { lines.push(dropped(game.band, lost.places, noun: "place")) }
  if lines.is_empty() { none } else { lines.join(" ") }
}

pub fn too_dear(cash: Int) -> Text {
  "A place costs {dollars(place_price)}, and the tin has {dollars(cash)}."
}

pub fn no_sectional(obstacle: Obstacle, cash: Int) -> Text {
  match obstacle {
    :already_planned => "A sectional is planned already, and he holds only one."
    :nothing_to_mend => "There's nothing to mend."
    :nobody_free => "Everyone who has a wrong beat is busy tonight, or has no pan."
    :too_dear => too_dear(cash)
  }
}

// Such as "beats 1, 2 and 6". They're given counting from 0.
pub fn beats(positions: [Int]) -> Text {
  "{if positions.size == 1 { "beat" } else { "beats" }} {listed(positions.map(at => "{at + 1}"))}"
}

pub fn talents(person: Person) -> Text { "{person.ear.name} ear · teaches {person.seats}" }

pub fn shift(semitones: Shift) -> Text {
  size = if semitones.abs() == 1 { "a semitone" } else { "a whole tone" }
  "{size} too {if semitones > 0 { "high" } else { "low" }}"
}

pub fn knowledge(memory: Memory) -> Text {
  "{memory.beats.size} of {beats_in_phrase} beats, {memory.wrong_count()} wrong"
}

// What a lesson does to a memory, in a few words. A brief one has to fit in a cell of the board.
pub fn change(had: Memory, has: Memory, is_brief: Bool = false) -> Text {
  progress = has.progress_since(had)
  var parts = List<Text>()
  if progress.gained > 0 { parts.push("+{progress.gained.with_noun("beat", "beats")}") }
  if progress.mended > 0 { parts.push("{progress.mended} mended") }
  if not progress.slips.is_empty() { parts.push("{progress.slips.size} wrong") }
  if is_brief and parts.size == 3 { parts[0] = "+{progress.gained}" }
  if parts.is_empty() { "nothing new" } else { parts.join(", ") }
}

pub fn outcome(evening: Evening, lesson: Pairing) -> Text {
  pupil = evening.band.players[lesson.pupil]
  teacher = name_of(evening.band, lesson.teacher)
  progress = evening.outcome(lesson).progress_since(pupil.memory(lesson.phrase))
  opening = if progress.gained > 0 {
    "{pupil.name()} got {progress.gained.with_noun("beat", "beats")} of the {lesson.phrase.name} from {teacher}"
  } else {
    "{pupil.name()} went over the {lesson.phrase.name} with {teacher}"
  }

  // A slip from an earlier evening can only have come from the teacher.
  inherited = progress.slips.count(slip => slip.evening != evening.number)
  misheard = progress.slips.size - inherited
  var mishaps = List<Text>()
  if progress.mended > 0 {
    mishaps.push("mended {progress.mended.with_noun("mistake", "mistakes")}")
  }

  if inherited > 0 {
    mishaps.push("inherited {inherited.with_noun("mistake", "mistakes")}")
  }

  if misheard > 0 { mishaps.push("misheard {misheard}") }
  if mishaps.is_empty() { "{opening}." } else { "{opening}, and {listed(mishaps)}." }
}

pub fn caption(cue: Cue, band: Band, away: [Int]) -> Text {
  phrase = "the {cue.pass.phrase.name}"
  match cue.occasion {
    :solo(musician) => "{name_of(band, musician)} plays {phrase}"
    :call(:drillmaster, _) => "The drillmaster shows them {phrase}"
    :call(teacher, pupils) => "{name_of(band, teacher)} shows {names(band, pupils)} {phrase}"
    :answer(lesson) => "{band.name(lesson.pupil)} plays it back"
    :before_mending(_) => "The sectional plays {phrase} as it came"
    :after_mending(_) => "The sectional plays {phrase} again"
    :gig => {
      heard = away.filter(id => cue.pass.strokes.any(stroke => stroke.by == :player(id)))
      "Meanwhile, at the gig: {phrase}, from {names(band, heard)}"
    }
    :run_through => "The yard runs through {phrase}"
    :panorama => "On stage at Panorama: {phrase}"
  }
}
