// A lesson or a place is planned in two presses: one on what a teacher knows, and one on a pupil.
import ./playback
import ./rules/plan { Pairing, place, place_price }
import ./rules/playing { Musician, musicians }
import ./rules/programme
import ./rules/tune { Phrase }
import ./session
import ./words

pub data Pick { teacher: Musician, phrase: Phrase }

// `turned_away` is the player who was last pressed for a place, if they couldn't have one.
type Press = for_lesson(Pick) | for_sectional(phrase: Phrase, turned_away: Int?)

// What the board is waiting for. The drillmaster waits even if he can take nobody, so that a press
// on a player can say why.
pub type Stage =
  | idle
  | refused(reason: Text)
  | choosing_pupil(Pick)
  | filling_sectional(phrase: Phrase, refusal: Text?)

var last_press: Press? = none

// The game may have changed since the press, even to a new band in another tab, so the stage is
// always worked out from both.
pub live stage: Stage = match @last_press {
  none => :idle
  some(:for_lesson(it)) => lesson_stage(it)
  some(:for_sectional(phrase, turned_away)) => sectional_stage(phrase, turned_away)
}

// The teacher who's waiting to be given a pupil.
pub live picked: Pick? = match @stage {
  :choosing_pupil(it) => it
  :filling_sectional(phrase, _) => drillmaster_on(phrase)
  :idle | :refused(_) => none
}

fn Pick.pairing(self, pupil: Int) -> Pairing {
  Pairing { teacher: @teacher, pupil, phrase: @phrase }
}

fn drillmaster_on(phrase: Phrase) -> Pick { Pick { teacher: :drillmaster, phrase } }

fn has_free_pupil(pick: Pick) -> Bool {
  session.band.ids().any(
    pupil => pick.teacher != :player(pupil)
      and session.plan.objection_to(session.band, pick.pairing(pupil)) is none
  )
}

fn teachers_objection(pick: Pick) -> Text? {
  objection = try session.plan.teacher_objection(session.band, pick.teacher, pick.phrase)
  "{words.subject(session.band, pick.teacher)} {objection.reason}."
}

fn lesson_stage(pick: Pick) -> Stage {
  if not musicians(session.band).has(pick.teacher) or not session.tune.phrases.has(pick.phrase) {
    return :idle
  }

  // The teacher's own reason comes first. It may be why their phrase was silent, and the next line
  // would promise that it can be heard.
  if teachers_objection(pick) is some(reason) { return :refused(reason) }
  if not session.game.has_evenings_left() {
    return :refused("The lessons are over, but any phrase can still be heard.")
  }

  // Pupils come last, since finding one is no help while either of the above holds.
  if not has_free_pupil(pick) { return :refused("Nobody with a pan is free for a lesson.") }
  :choosing_pupil(pick)
}

// Why the drillmaster can give nobody a place on this phrase. Money comes last, so that nobody
// raises it for a place that they still couldn't have.
fn why_no_places(phrase: Phrase) -> Text? {
  if teachers_objection(drillmaster_on(phrase)) is some(reason) { return reason }
  if not has_free_pupil(drillmaster_on(phrase)) {
    return "Nobody who's free to play has a wrong beat in the {phrase.name}."
  }

  if session.game.cash < place_price { words.too_dear(session.game.cash) } else { none }
}

// The press was on this player, so their own reason comes before his.
fn why_turned_away(pupil: Int, phrase: Phrase) -> Text? {
  name = session.band.name(pupil)
  if session.plan.objection_to(session.band, place(pupil, phrase)) is some(objection) {
    return "{name} {objection.reason}."
  }

  "No place for {name}. {try why_no_places(phrase)}"
}

fn sectional_stage(phrase: Phrase, turned_away: Int?) -> Stage {
  if not session.tune.phrases.has(phrase) { return :idle }
  is_open = session.game.has_evenings_left()
  if turned_away is some(id) and session.band.has_player(id) {
    // If another tab has ended the season since, there's no place left to explain.
    return if is_open { :filling_sectional(phrase, why_turned_away(id, phrase)) } else { :idle }
  }

  if not is_open { return :refused("The sectionals are over for this year.") }
  :filling_sectional(phrase, why_no_places(phrase))
}

// The lesson or place that a press on this player's cell would add.
pub fn offer(pupil: Int, phrase: Phrase) -> Pairing? {
  pairing = (try @picked).pairing(pupil)
  if pairing.phrase == phrase and session.game.allows(pairing) { pairing } else { none }
}

// A press on a cell that has nothing planned or on offer.
pub fn pick(cell: Pick) {
  if @picked == cell { return clear() }
  match cell.teacher {
    // He isn't in the yard until he's hired, so he has no solo.
    :drillmaster => @last_press = :for_sectional(cell.phrase, none)
    :player(id) if @picked == drillmaster_on(cell.phrase) =>
      @last_press = :for_sectional(cell.phrase, id)
    else => {
      @last_press = :for_lesson(cell)
      playback.sample(programme.solo(session.band, session.tune, cell.teacher, [cell.phrase]))
    }
  }
}

// The teacher stays picked while they could take another pupil, and the drillmaster while anyone
// else could use a place.
pub fn accept(pairing: Pairing) {
  session.add_pairing(pairing)
  if edit @last_press is some(:for_sectional(_, turned_away)) { turned_away = none }
  if @picked is some(it) and has_free_pupil(it) { return }
  clear()
}

pub fn clear() { @last_press = none }
