// The judges have the written tune and the strokes that were played, and know nothing else.
import json { Json }
import ./playing { Pass, Stroke }
import ./tune { Note, Phrase, Tune }

const latest_in_time_ms = 25
pub const furthest_in_tune_cents = 12

// Full marks for power take three right strokes for each written note, on whichever parts.
const players_for_full_power = 3

// Marks are in tenths of a point.
pub const arrangement_marks = 300
pub const power_marks = 300
pub const rhythm_marks = 200
pub const tone_marks = 200
const wrong_note_marks = 600

// `covered` counts the written notes that at least one player got right. The rest count strokes,
// and only a right one can be in time or in tune.
pub data Tally {
  written: Int = 0,
  covered: Int = 0,
  right: Int = 0,
  wrong: Int = 0,
  in_time: Int = 0,
  in_tune: Int = 0,
} where 0 <= covered <= written and 0 <= in_time <= right and 0 <= in_tune <= right and 0 <= wrong

pub type Card {
  pub readonly arrangement: Int,
  pub readonly power: Int,
  pub readonly rhythm: Int,
  pub readonly tone: Int,
  pub readonly penalty: Int,
}
  claim 0 <= @arrangement <= arrangement_marks and 0 <= @power <= power_marks
  claim 0 <= @rhythm <= rhythm_marks and 0 <= @tone <= tone_marks
  claim 0 <= @penalty <= @arrangement + @power + @rhythm + @tone

pub Card is Json

pub fn Card.total(self) -> Int {
  claim 0 <= result <= 1000

  @arrangement + @power + @rhythm + @tone - @penalty
}

// Whether the tune has this very pitch, for this kind of pan, on this step of this phrase.
spec fn is_written(struck: Note, tune: Tune, phrase: Phrase) -> Bool {
  any note in tune.written[Int(phrase)] {
    note.voice == struck.voice and note.step == struck.step and note.pitch == struck.pitch
  }
}

spec fn right_strokes(pass: Pass, tune: Tune) -> [Stroke] {
  pass.strokes.filter(stroke => is_written(stroke.note, tune, pass.phrase))
}

pub fn is_right(stroke: Stroke, written: [Note]) -> Bool { written.has(stroke.note) }

pub fn tally(tune: Tune, passes: [Pass]) -> Tally {
  // Every stroke is counted once, as either right or wrong.
  claim result.right + result.wrong == passes.sum(pass => pass.strokes.size)

  // A stroke is right just when it's a written note, and only then can it earn anything.
  claim result.right == passes.sum(pass => right_strokes(pass, tune).size)
  claim result.in_time == passes.sum(
    pass => right_strokes(pass, tune).count(stroke => stroke.late_ms <= latest_in_time_ms)
  )
  claim result.in_tune == passes.sum(
    pass => right_strokes(pass, tune).count(stroke => stroke.cents.abs() <= furthest_in_tune_cents)
  )

  // A written note is covered just when somebody struck it, however many did.
  claim result.written == passes.sum(pass => tune.written[Int(pass.phrase)].size)
  claim result.covered == passes.sum(
    pass => tune.written[Int(pass.phrase)].count(
      note => pass.strokes.any(stroke => stroke.note == note)
    )
  )

  var total = Tally {}
  for pass in passes {
    written = tune.notes(pass.phrase)
    right = pass.strokes.filter(stroke => is_right(stroke, written))
    prove right == right_strokes(pass, tune)
    total = Tally {
      written: total.written + written.size,
      covered: total.covered + written.count(note => right.any(stroke => stroke.note == note)),
      right: total.right + right.size,
      wrong: total.wrong + pass.strokes.size - right.size,
      in_time: total.in_time + right.count(stroke => stroke.late_ms <= latest_in_time_ms),
      in_tune: total.in_tune + right.count(stroke => stroke.cents.abs() <= furthest_in_tune_cents),
    }
  }

  total
}

fn share(marks: Int, part: Int, whole: Int) -> Int {
  require 0 <= marks and 0 <= part <= whole
  claim 0 <= result <= marks

  if whole == 0 { 0 } else { marks * part / whole }
}

// Rhythm and tone are marked only over the share of the arrangement that was played, or one perfect
// beat would earn all of both.
pub fn mark(heard: Tally) -> Card {
  claim if heard.right == 0 and heard.covered == 0 { result.total() == 0 }
  claim if heard.wrong == 0 { result.penalty == 0 }

  // Three flawless players on each part earn full marks.
  claim if heard.covered == heard.written > 0
      and heard.wrong == 0
      and heard.in_time == heard.in_tune == heard.right
      and heard.right >= 3 * heard.written {
    result.total() == 1000
  }

  full_power = players_for_full_power * heard.written
  arrangement = share(arrangement_marks, heard.covered, heard.written)
  power = share(power_marks, min(heard.right, full_power), full_power)
  rhythm = share(share(rhythm_marks, heard.covered, heard.written), heard.in_time, heard.right)
  tone = share(share(tone_marks, heard.covered, heard.written), heard.in_tune, heard.right)
  clashes = wrong_note_marks * heard.wrong / max(heard.written, 1)
  Card {
    arrangement,
    power,
    rhythm,
    tone,
    penalty: min(clashes, arrangement + power + rhythm + tone),
  }
}

pub proof fn wrong_notes_never_help(heard: Tally, wrong: Size) {
  claim if wrong >= heard.wrong {
    mark(Tally { ..heard, wrong }).total() <= mark(heard).total()
  }
}

pub fn judge(tune: Tune, passes: [Pass]) -> Card { mark(tally(tune, passes)) }
