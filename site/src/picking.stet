// A lesson or a place is planned in two presses: one on what a teacher knows, and one on a pupil.
import ./playback
import ./rules/plan { Pairing }
import ./rules/playing { Musician, musicians }
import ./rules/programme
import ./rules/tune { Phrase }
import ./session
import ./words

pub data Pick { teacher: Musician, phrase: Phrase }

var last_pressed: Pick? = none

// The player who was last pressed for a place, if they couldn't have one.
var turned_away: Int? = none

// Another tab may have started a new band since the press.
live pressed: Pick? = if @last_pressed is some(it)
    and (it.teacher == :drillmaster or musicians(session.band).has(it.teacher))
    and session.tune.phrases.has(it.phrase) {
  it
} else {
  none
}

// Why the cell that was last pressed can't be taught from, or can't have a place.
pub live refusal: Text? = if @turned_away is some(id) and session.band.has_player(id) {
  refusal_for(id, try @picked)
} else {
  refusal_of(try @pressed)
}

// The teacher who's waiting to be given a pupil. The drillmaster waits even if he can take nobody,
// so that a press on a player can say why.
pub live picked: Pick? = if @pressed is some(it)
    and (refusal_of(it) is none
      or (it.teacher == :drillmaster and session.game.has_evenings_left())) {
  it
} else {
  none
}

fn refusal_of(pick: Pick) -> Text? {
  objection = session.plan.teacher_objection(session.band, pick.teacher, pick.phrase)
  if objection is some(it) {
    return "{words.subject(session.band, pick.teacher)} {it.reason}."
  }

  if not session.game.has_evenings_left() {
    if pick.teacher == :drillmaster { return "The sectionals are over for this year." }
    return "The lessons are over, but any phrase can still be heard."
  }

  match free_pupils_pairing(pick) {
    some(pairing) => if session.game.can_pay_for(pairing) {
      none
    } else {
      words.too_dear(session.game.cash)
    }
    none if pick.teacher == :drillmaster =>
      "Nobody who's free to play has a wrong beat in the {pick.phrase.name}."
    none => "Nobody with a pan is free for a lesson."
  }
}

fn refusal_for(pupil: Int, pick: Pick) -> Text? {
  name = session.band.name(pupil)
  objection = session.plan.objection_to(session.band, pick.pairing(pupil))
  if objection is some(it) {
    "{name} {it.reason}."
  } else {
    "No place for {name}. {try refusal_of(pick)}"
  }
}

// A pairing for the first player who'd be free to take it.
fn free_pupils_pairing(pick: Pick) -> Pairing? {
  pairings = session.band.ids().map(pupil => pick.pairing(pupil))
  pairings.first_where(
    pairing => pick.teacher != :player(pairing.pupil)
      and session.plan.objection_to(session.band, pairing) is none
  )
}

fn Pick.pairing(self, pupil: Int) -> Pairing {
  Pairing { teacher: @teacher, pupil, phrase: @phrase }
}

// The lesson or place that a press on this player's cell would add.
pub fn offer(pupil: Int, phrase: Phrase) -> Pairing? {
  pairing = (try @picked).pairing(pupil)
  if pairing.phrase == phrase and session.game.allows(pairing) { pairing } else { none }
}

pub fn pick(cell: Pick) {
  if @picked == cell { return clear() }
  if @picked == Pick { ..cell, teacher: :drillmaster } and cell.teacher is :player(id) {
    @turned_away = id
    return
  }

  (@last_pressed, @turned_away) = (cell, none)

  // He isn't in the yard until he's hired, so he has no solo.
  if cell.teacher == :drillmaster { return }
  playback.sample(programme.solo(session.band, session.tune, cell.teacher, [cell.phrase]))
}

// The teacher stays picked while they could take another pupil, and the drillmaster while anyone
// else could use a place.
pub fn accept(pairing: Pairing) {
  session.add_pairing(pairing)
  @turned_away = none
  if @picked is some(it) and free_pupils_pairing(it) is not none { return }
  clear()
}

pub fn clear() { (@last_pressed, @turned_away) = (none, none) }
