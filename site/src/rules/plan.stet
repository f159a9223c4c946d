// Who does what on one evening.
import json { Json }
import ./band { Band }
import ./people { arranger_name, drillmaster_name }
import ./playing { Musician }
import ./tune { Phrase }

pub const places_in_sectional = 6
pub const place_price = 100

// A pupil's evening with a teacher. With the drillmaster it's a place in his sectional, and with
// anyone else it's a lesson. The two share the plan's rules, and one order when they're set aside.
pub data Pairing { teacher: Musician, pupil: Int, phrase: Phrase }

pub fn place(pupil: Int, phrase: Phrase) -> Pairing {
  Pairing { teacher: :drillmaster, pupil, phrase }
}

pub fn Pairing.is_place(self) -> Bool { @teacher == :drillmaster }

pub fn Pairing.price(self) -> Int {
  if @is_place() { place_price } else { 0 }
}

pub fn Pairing.involves(self, id: Int) -> Bool { @pupil == id or @teacher == :player(id) }

// Nobody is a pupil twice, or teaches while they learn, or teaches two phrases at once.
fn can_share_an_evening(one: Pairing, other: Pairing) -> Bool {
  not one.involves(other.pupil)
    and not other.involves(one.pupil)
    and (one.teacher != other.teacher or one.phrase == other.phrase)
}

// `crew` is the players who are away at the gig.
pub type Plan { pub readonly crew: List<Int>, pub readonly pairings: List<Pairing> }
  // Nobody is in a lesson or the sectional and at the gig on the same evening.
  // allow(slow-guard): a band has twelve players at most.
  claim every pairing in @pairings {
    every id in @crew { not pairing.involves(id) }
  }
  // Nobody is in the crew twice, or they'd be heard twice over.
  // allow(slow-guard): a band has twelve players at most.
  claim every later in 0..@crew.size {
    every earlier in 0..later { @crew[earlier] != @crew[later] }
  }
  // allow(slow-guard): each player is a pupil once at most.
  claim every later in 0..@pairings.size {
    every earlier in 0..later { can_share_an_evening(@pairings[earlier], @pairings[later]) }
  }
  claim every pairing in @pairings { pairing.teacher != :player(pairing.pupil) }

pub Plan is Json { pairings as "lessons" }

pub fn Plan.new(crew: List<Int> = []) -> Plan {
  require every later in 0..crew.size {
    every earlier in 0..later { crew[earlier] != crew[later] }
  }

  Plan { crew, pairings: [] }
}

pub table Objection | reason: Str {
  no_pan            | "has no pan"
  at_gig            | "is at the gig"
  nothing_to_teach  | "hasn't been taught that phrase"
  learning          | "is already in a lesson"
  teaching          | "is already teaching"
  full              | "has no room for another pupil"
  in_sectional      | "is in the sectional"
  nothing_to_mend   | "has no wrong beat in that phrase"
  other_sectional   | "is on another phrase tonight"
  sectional_full    | "has filled all six places"
}

pub fn name_of(band: Band, musician: Musician) -> Text {
  match musician {
    :arranger => arranger_name
    :player(id) => band.name(id)
    :drillmaster => drillmaster_name
  }
}

// The arranger takes one pupil an evening, so most of the band has to learn from each other.
pub fn seats(band: Band, teacher: Musician) -> Int {
  match teacher {
    :arranger => 1
    :player(id) => band.players[id].person.seats
    :drillmaster => places_in_sectional
  }
}

fn can_teach(band: Band, teacher: Musician, phrase: Phrase) -> Bool {
  :player(id) = teacher else return true
  band.has_pan(id) and band.players[id].memory(phrase).is_started()
}

fn Pairing.has_nothing_to_mend(self, band: Band) -> Bool {
  @is_place() and band.players[@pupil].memory(@phrase).beats.all(beat => beat == :right)
}

// Whether its players have pans, and its teacher has something to teach or to mend.
pub fn Pairing.fits(self, band: Band) -> Bool {
  band.has_pan(@pupil) and can_teach(band, @teacher, @phrase) and not @has_nothing_to_mend(band)
}

// Whether everyone in the plan has a pan, and every teacher has something to teach.
pub fn Plan.fits(self, band: Band) -> Bool {
  @crew.all(id => band.has_pan(id)) and @pairings.all(pairing => pairing.fits(band))
}

// Whether the arranger has one pupil at most, and nobody else has more than they can take.
pub fn Plan.has_seats_for_all(self, band: Band) -> Bool {
  @pairings.count(pairing => pairing.teacher == :arranger) <= 1
    and @pairings.count(pairing => pairing.teacher == :drillmaster) <= places_in_sectional
    and band.ids().all(
      id => @pairings.count(pairing => pairing.teacher == :player(id))
        <= band.players[id].person.seats
    )
}

// The players who rehearse, which is everyone who has a pan and isn't at the gig.
pub fn Plan.in_yard(self, band: Band) -> List<Int> {
  claim every id in result { band.has_pan(id) and not @crew.has(id) }
  claim result == range_list(0, band.players.size)
    .filter(id => band.players[id].pan is not none and not @crew.has(id))

  band.ids().filter(id => band.has_pan(id) and not @crew.has(id))
}

pub fn Plan.pairing_for(self, pupil: Int) -> Pairing? {
  @pairings.first_where(pairing => pairing.pupil == pupil)
}

pub fn Plan.pairings_with(self, teacher: Musician) -> List<Pairing> {
  // The claims on an evening's recording rely on this to leave nobody out.
  claim every pairing: Pairing {
    result.has(pairing) == (@pairings.has(pairing) and pairing.teacher == teacher)
  }

  @pairings.filter(pairing => pairing.teacher == teacher)
}

// Whether this pupil has the teacher to themselves, or would if this were added.
pub fn Plan.is_private(self, pairing: Pairing) -> Bool {
  @pairings.all(other => other.teacher != pairing.teacher or other == pairing)
}

pub fn Plan.lessons(self) -> List<Pairing> { @pairings.filter(pairing => not pairing.is_place()) }

pub fn Plan.places(self) -> List<Pairing> { @pairings_with(:drillmaster) }

pub fn Plan.has_sectional(self) -> Bool { not @places().is_empty() }

pub fn Plan.cost(self) -> Int {
  claim result == 100 * @pairings.count(pairing => pairing.teacher == :drillmaster)

  place_price * @places().size
}

// Why this player can't teach or learn, if they're somebody's pupil already.
fn Plan.as_pupil(self, id: Int) -> Objection? {
  if (try @pairing_for(id)).is_place() { :in_sectional } else { :learning }
}

// Why this musician can't take one more pupil for this phrase.
pub fn Plan.teacher_objection(self, band: Band, teacher: Musician, phrase: Phrase) -> Objection? {
  if teacher is :player(id) {
    if not band.has_pan(id) { return :no_pan }
    if not can_teach(band, teacher, phrase) { return :nothing_to_teach }
    if @crew.has(id) { return :at_gig }
    if @as_pupil(id) is some(objection) { return objection }
  }

  if @pairings.any(pairing => pairing.teacher == teacher and pairing.phrase != phrase) {
    return if teacher == :drillmaster { :other_sectional } else { :teaching }
  }

  if @pairings_with(teacher).size >= seats(band, teacher) {
    return if teacher == :drillmaster { :sectional_full } else { :full }
  }

  none
}

// Why this player can't be anyone's pupil.
pub fn Plan.pupil_objection(self, band: Band, pupil: Int) -> Objection? {
  if not band.has_pan(pupil) { return :no_pan }
  if @crew.has(pupil) { return :at_gig }
  if @as_pupil(pupil) is some(objection) { return objection }
  if @pairings.any(pairing => pairing.teacher == :player(pupil)) { return :teaching }
  none
}

// Why this pairing's pupil can't take it, even if its teacher has room.
pub fn Plan.objection_to(self, band: Band, pairing: Pairing) -> Objection? {
  if @pupil_objection(band, pairing.pupil) is some(objection) { return objection }
  if pairing.has_nothing_to_mend(band) { :nothing_to_mend } else { none }
}

pub fn Plan.allows(self, band: Band, pairing: Pairing) -> Bool {
  pairing.teacher != :player(pairing.pupil)
    and @teacher_objection(band, pairing.teacher, pairing.phrase) is none
    and @objection_to(band, pairing) is none
}

// A pairing that isn't allowed is left out.
pub fn Plan.add(edit self, band: Band, pairing: Pairing) {
  claim @crew == old @crew
  claim @pairings
    == if (old self).allows(band, pairing) { old @pairings + [pairing] } else { old @pairings }
  claim @cost()
    == (old self).cost() + if (old self).allows(band, pairing) { pairing.price() } else { 0 }
  claim if (old self).fits(band) { @fits(band) }
  claim if (old self).has_seats_for_all(band) { @has_seats_for_all(band) }

  if not @allows(band, pairing) { return }
  prove @pairings.count(other => other.teacher == pairing.teacher) < seats(band, pairing.teacher)
  @pairings.push(pairing)

  prove every id, player in band.players {
    if (old self).has_seats_for_all(band) {
      @pairings.count(other => other.teacher == :player(id)) <= player.person.seats
    }
  }
}

// The plan with this crew, and whichever of these pairings are still possible and affordable.
pub fn rebuilt(band: Band, crew: [Int], pairings: [Pairing], budget: Int = 0) -> Plan {
  require crew.all(id => band.has_pan(id)) and budget >= 0
  claim result.cost() <= budget
  claim result.crew == crew and result.fits(band) and result.has_seats_for_all(band)
  claim every pairing in result.pairings { pairings.has(pairing) }

  // A pairing is left out only if it couldn't be added by hand.
  claim every pairing in pairings {
    result.pairings.has(pairing)
      or not result.allows(band, pairing)
      or result.cost() + pairing.price() > budget
  }

  var plan = Plan(crew: crew)
  for done, pairing in pairings {
    // The plan only fills up and grows dearer, so what it has turned away stays out of reach.
    invariant every earlier in pairings[..done] {
      plan.pairings.has(earlier)
        or not plan.allows(band, earlier)
        or plan.cost() + earlier.price() > budget
    }

    if plan.cost() + pairing.price() <= budget { plan.add(band, pairing) }
  }

  plan
}

// What the claims on Plan come to, said without the helpers that they share with the code.
pub proof fn everyone_has_one_task_and_a_pan(plan: Plan, band: Band, pairing: Pairing) {
  require plan.fits(band) and plan.pairings.has(pairing)
  claim not plan.crew.has(pairing.pupil) and band.players[pairing.pupil].pan is not none
  claim if pairing.teacher is :player(id) {
    not plan.crew.has(id) and band.players[id].pan is not none
  }

  claim every id in plan.crew { band.players[id].pan is not none }
}

// A player with a place does nothing else that evening, and there's one sectional, of six at most.
pub proof fn a_sectional_stands_apart(plan: Plan, band: Band, id: Int, phrase: Phrase) {
  require plan.fits(band) and plan.has_seats_for_all(band)
  require plan.pairings.has(Pairing { teacher: :drillmaster, pupil: id, phrase })
  claim not plan.crew.has(id) and band.players[id].pan is not none
  claim any beat in band.players[id].memory(phrase).beats { beat is :wrong(_) }
  claim every pairing in plan.pairings {
    pairing.teacher != :player(id)
      and (pairing.pupil != id or pairing.teacher == :drillmaster)
      and (pairing.teacher != :drillmaster or pairing.phrase == phrase)
  }

  claim plan.pairings.count(pairing => pairing.teacher == :drillmaster) <= 6
}

// Some of a plan's pairings always leave room for another of them.
pub proof fn leaves_room(band: Band, whole: Plan, part: Plan, pairing: Pairing) {
  require whole.fits(band) and whole.has_seats_for_all(band) and whole.pairings.has(pairing)
  require part.crew.is_empty() and not part.pairings.has(pairing)
  require every other in part.pairings { whole.pairings.has(other) }
  claim part.allows(band, pairing)
  claim if pairing.is_place() { part.cost() + pairing.price() <= whole.cost() }

  // With this one too, its teacher has no more pupils than in the whole plan, where they all
  // fit.
  pigeonhole(
    part.pairings_with(pairing.teacher) + [pairing],
    other => other,
    whole.pairings_with(pairing.teacher),
  )
  prove if pairing.teacher is :player(id) {
    band.ids()[id] == id
      and whole.pairings.count(other => other.teacher == :player(id))
        <= band.players[id].person.seats
  }

  prove whole.pairings_with(pairing.teacher).size <= seats(band, pairing.teacher)
}

// Some of a plan's pairings never cost more than all of them.
pub proof fn costs_no_more(whole: Plan, part: Plan) {
  require every pairing in part.pairings { whole.pairings.has(pairing) }
  claim part.cost() <= whole.cost()

  pigeonhole(part.places(), pairing => pairing, whole.places())
}
