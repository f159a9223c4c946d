// A lesson is planned in two presses: one on what a teacher knows, and one on a pupil.
import ./playback
import ./rules/plan { Lesson, name_of }
import ./rules/playing { Musician, musicians }
import ./rules/programme
import ./rules/tune { Phrase }
import ./session

pub data Pick { teacher: Musician, phrase: Phrase }

var last_pressed: Pick? = none

// Another tab may have started a new band since the press.
live pressed: Pick? = if @last_pressed is some(it)
    and musicians(session.band).has(it.teacher)
    and session.tune.phrases.has(it.phrase) {
  it
} else {
  none
}

// Why the cell that was last pressed can't be taught from.
pub live refusal: Text? = refusal_of(try @pressed)

// The teacher who's waiting to be given a pupil.
pub live picked: Pick? = if @refusal is none { @pressed } else { none }

fn refusal_of(pick: Pick) -> Text? {
  if not session.game.has_evenings_left() {
    return "The lessons are over, but any phrase can still be heard."
  }

  objection = session.plan.teacher_objection(session.band, pick.teacher, pick.phrase)
  if objection is some(it) { return "{name_of(session.band, pick.teacher)} {it.reason}." }
  if has_free_pupil(pick) { none } else { "Nobody with a pan is free for a lesson." }
}

fn has_free_pupil(pick: Pick) -> Bool {
  session.band.ids().any(pupil => session.plan.allows(session.band, pick.lesson(pupil)))
}

fn Pick.lesson(self, pupil: Int) -> Lesson { Lesson { teacher: @teacher, pupil, phrase: @phrase } }

// The lesson that a press on this player's cell would add.
pub fn offer(pupil: Int, phrase: Phrase) -> Lesson? {
  lesson = (try @picked).lesson(pupil)
  if lesson.phrase == phrase and session.plan.allows(session.band, lesson) { lesson } else { none }
}

pub fn pick(cell: Pick) {
  if @picked == cell { return clear() }
  @last_pressed = cell
  playback.sample(programme.solo(session.band, session.tune, cell.teacher, [cell.phrase]))
}

// The teacher stays picked while they could take another pupil.
pub fn accept(lesson: Lesson) {
  session.add_lesson(lesson)
  if @picked is none { clear() }
}

pub fn clear() { @last_pressed = none }
