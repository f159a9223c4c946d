// What one player remembers of one phrase, and how a lesson changes it.
import json { Json }
import ./tune { beats_in_phrase }

pub type Shift = Int where -2 <= it <= 2 and it != 0

// A beat that was misheard by `shift` semitones. It remembers who first misheard it and when,
// however many players it has been passed to since.
pub data Slip { shift: Shift, by: Int, evening: Int }

pub type Beat = right | wrong(Slip)

pub fn Beat.shift(self) -> Int {
  match self {
    :right => 0
    :wrong(slip) => slip.shift
  }
}

// How well a phrase is drilled. That sets how late and how hard it's played, and how much of a
// lesson's attention it takes to change one of its beats.
pub table Grip | latest_ms: Int | force: Int | cost_to_change: Int {
  shaky        | 110            | 55         | 2
  settling     | 50             | 80         | 2
  steady       | 12             | 100        | 3
}

pub table Grip.firmer(self) -> Grip {
  :shaky => :settling
  else   => :steady
}

// A phrase is learned from its start, so `beats` stops where the player's knowledge does.
pub data Memory { beats: List<Beat> = [], grip: Grip = :shaky } where beats.size <= beats_in_phrase

pub Memory is Json

// The arranger's own memory of any phrase.
pub const flawless = Memory { beats: List.filled(beats_in_phrase, Beat.right), grip: :steady }

pub fn Memory.is_started(self) -> Bool { not @beats.is_empty() }

pub fn Memory.right_count(self) -> Int { @beats.count(beat => beat == :right) }

pub fn Memory.wrong_count(self) -> Int { @beats.size - @right_count() }

// Practice makes a phrase steadier, mistakes and all.
pub fn Memory.drilled(self) -> Memory {
  claim result.beats == @beats

  if @is_started() { Memory { ..self, grip: @grip.firmer() } } else { self }
}

// The pupil copies the teacher from the first beat on, until their attention runs out. A new beat
// takes one unit of it, and changing an old one takes more. `as_heard` says how each beat would
// reach the pupil's ear if it were played right.
pub fn Memory.taught(self, teacher: Memory, attention: Int, as_heard: [Beat]) -> Memory {
  require as_heard.size == beats_in_phrase

  // Nothing is forgotten, and nobody learns more than their teacher knows.
  claim @beats.size <= result.beats.size <= max(@beats.size, teacher.beats.size)

  // A new beat is the teacher's own mistake if there is one, and can be misheard only if there
  // isn't.
  claim every at in @beats.size..result.beats.size {
    result.beats[at] == if teacher.beats[at] == :right { as_heard[at] } else { teacher.beats[at] }
  }

  // An old beat stays as it was, or becomes the teacher's.
  claim every at, beat in @beats {
    result.beats[at] == beat or teacher.beats.get(at) == result.beats[at]
  }

  // A beginner catches as much as their attention allows.
  claim if @beats.is_empty() and attention >= 0 {
    result.beats.size == min(attention, teacher.beats.size)
  }

  var beats = copy @beats, left = attention
  for at, shown in teacher.beats {
    is_new = at >= @beats.size
    if not is_new and @beats[at].shift() == shown.shift() { continue }
    left -= if is_new { 1 } else { @grip.cost_to_change }
    if left < 0 { break }
    if is_new {
      beats.push(if shown == :right { as_heard[at] } else { shown })
    } else {
      beats[at] = shown
    }
  }

  Memory { beats, grip: if @is_started() { @grip.firmer() } else { :shaky } }
}

// The first few wrong beats are put right, and the phrase is drilled.
pub fn Memory.mended(self, most: Int) -> Memory {
  claim result.beats.size == @beats.size
  claim every at, beat in @beats {
    result.beats[at]
      == if @beats[..at].count(earlier => earlier != :right) < most { :right } else { beat }
  }

  var beats = List<Beat>(), left = most
  for beat in @beats {
    beats.push(if left > 0 { :right } else { beat })
    if beat != :right { left -= 1 }
  }

  Memory { ..self, beats }.drilled()
}

// `slips` are the mistakes that weren't there before.
pub data Progress { gained: Int, mended: Int = 0, slips: List<Slip> = [] }

pub fn Memory.progress_since(self, had: Memory) -> Progress {
  var progress = Progress { gained: @beats.size - had.beats.size }
  for at, beat in @beats {
    if beat == (had.beats.get(at) else :right) { continue }
    if beat is :wrong(slip) { progress.slips.push(slip) } else { progress.mended += 1 }
  }

  progress
}
