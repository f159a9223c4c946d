// A lesson is planned in two presses: one on what a teacher knows, and one on a pupil.
import ./playback
import ./rules/plan { Lesson, name_of }
import ./rules/playing { Musician }
import ./rules/programme
import ./rules/tune { Phrase }
import ./session

pub data Pick { teacher: Musician, phrase: Phrase }

var last_pressed: Pick? = none

// Why the cell that was last pressed can't be taught from.
pub live refusal: Text? = refusal_of(try @last_pressed)

// The teacher who's waiting to be given a pupil.
pub live picked: Pick? = if @refusal is none { @last_pressed } else { none }

fn refusal_of(pick: Pick) -> Text? {
  if not session.game.has_evenings_left() { return "The season's lessons are over." }
  objection = session.plan.teacher_objection(session.band, pick.teacher, pick.phrase)
  if objection is some(it) { return "{name_of(session.band, pick.teacher)} {it.reason}." }
  if has_free_pupil(pick) { none } else { "Nobody with a pan is free for a lesson." }
}

fn has_free_pupil(pick: Pick) -> Bool {
  session.band.ids().any(pupil => session.plan.allows(session.band, pick.lesson(pupil)))
}

fn Pick.lesson(self, pupil: Int) -> Lesson { Lesson { teacher: @teacher, pupil, phrase: @phrase } }

// The lesson that a press on this player's cell would add.
pub fn offer(pupil: Int, phrase: Phrase) -> Lesson? {
  lesson = (try @picked).lesson(pupil)
  if lesson.phrase == phrase and session.plan.allows(session.band, lesson) { lesson } else { none }
}

pub fn pick(pressed: Pick) {
  if @picked == pressed { return clear() }
  @last_pressed = pressed
  playback.sample(programme.solo(session.band, session.tune, pressed.teacher, [pressed.phrase]))
}

// The teacher stays picked while they could take another pupil.
pub fn accept(lesson: Lesson) {
  session.add_lesson(lesson)
  if @picked is none { clear() }
}

pub fn clear() { @last_pressed = none }
