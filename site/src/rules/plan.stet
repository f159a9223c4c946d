// Who does what on one evening.
import json { Json }
import ./band { Band }
import ./people { arranger_name, drillmaster_name }
import ./playing { Musician }
import ./tune { Phrase }

pub const places_in_sectional = 6
pub const place_price = 100

// A place in the sectional is planned as a lesson whose teacher is the drillmaster.
pub data Lesson { teacher: Musician, pupil: Int, phrase: Phrase }

pub fn place(pupil: Int, phrase: Phrase) -> Lesson {
  Lesson { teacher: :drillmaster, pupil, phrase }
}

pub fn Lesson.is_place(self) -> Bool { @teacher == :drillmaster }

pub fn Lesson.price(self) -> Int {
  if @is_place() { place_price } else { 0 }
}

pub fn Lesson.involves(self, id: Int) -> Bool { @pupil == id or @teacher == :player(id) }

// Nobody takes two lessons at once, or teaches while they learn, or teaches two phrases at once.
fn can_share_an_evening(one: Lesson, other: Lesson) -> Bool {
  not one.involves(other.pupil)
    and not other.involves(one.pupil)
    and (one.teacher != other.teacher or one.phrase == other.phrase)
}

// `crew` is the players who are away at the gig.
pub type Plan { pub readonly crew: List<Int>, pub readonly lessons: List<Lesson> }
  // Nobody is in a lesson and at the gig on the same evening.
  // allow(slow-guard): a band has twelve players at most.
  claim every lesson in @lessons {
    every id in @crew { not lesson.involves(id) }
  }
  // Nobody is in the crew twice, or they'd be heard twice over.
  // allow(slow-guard): a band has twelve players at most.
  claim every later in 0..@crew.size {
    every earlier in 0..later { @crew[earlier] != @crew[later] }
  }
  // allow(slow-guard): each player takes one lesson at most.
  claim every later in 0..@lessons.size {
    every earlier in 0..later { can_share_an_evening(@lessons[earlier], @lessons[later]) }
  }
  claim every lesson in @lessons { lesson.teacher != :player(lesson.pupil) }

pub Plan is Json

pub fn Plan.new(crew: List<Int> = []) -> Plan {
  require every later in 0..crew.size {
    every earlier in 0..later { crew[earlier] != crew[later] }
  }

  Plan { crew, lessons: [] }
}

pub table Objection | reason: Str {
  no_pan            | "has no pan"
  at_gig            | "is at the gig"
  nothing_to_teach  | "hasn't been taught that phrase"
  learning          | "is already in a lesson"
  teaching          | "is already teaching"
  full              | "has no room for another pupil"
  in_sectional      | "is in the sectional"
  nothing_to_mend   | "has no wrong beat in that phrase"
  other_sectional   | "is on another phrase tonight"
  sectional_full    | "has filled all six places"
}

pub fn name_of(band: Band, musician: Musician) -> Text {
  match musician {
    :arranger => arranger_name
    :player(id) => band.name(id)
    :drillmaster => drillmaster_name
  }
}

// The arranger takes one pupil an evening, so most of the band has to learn from each other.
pub fn seats(band: Band, teacher: Musician) -> Int {
  match teacher {
    :arranger => 1
    :player(id) => band.players[id].person.seats
    :drillmaster => places_in_sectional
  }
}

fn can_teach(band: Band, teacher: Musician, phrase: Phrase) -> Bool {
  :player(id) = teacher else return true
  band.has_pan(id) and band.players[id].memory(phrase).is_started()
}

fn Lesson.has_nothing_to_mend(self, band: Band) -> Bool {
  @is_place() and band.players[@pupil].memory(@phrase).beats.all(beat => beat == :right)
}

// Whether its players have pans, and its teacher has something to teach or to mend.
pub fn Lesson.fits(self, band: Band) -> Bool {
  band.has_pan(@pupil) and can_teach(band, @teacher, @phrase) and not @has_nothing_to_mend(band)
}

// Whether everyone in the plan has a pan, and every teacher has something to teach.
pub fn Plan.fits(self, band: Band) -> Bool {
  @crew.all(id => band.has_pan(id)) and @lessons.all(lesson => lesson.fits(band))
}

// Whether the arranger has one pupil at most, and nobody else has more than they can take.
pub fn Plan.has_seats_for_all(self, band: Band) -> Bool {
  @lessons.count(lesson => lesson.teacher == :arranger) <= 1
    and @lessons.count(lesson => lesson.teacher == :drillmaster) <= places_in_sectional
    and band.ids().all(
      id => @lessons.count(lesson => lesson.teacher == :player(id)) <= band.players[id].person.seats
    )
}

// The players who rehearse, which is everyone who has a pan and isn't at the gig.
pub fn Plan.in_yard(self, band: Band) -> List<Int> {
  claim every id in result { band.has_pan(id) and not @crew.has(id) }
  claim result == range_list(0, band.players.size)
    .filter(id => band.players[id].pan is not none and not @crew.has(id))

  band.ids().filter(id => band.has_pan(id) and not @crew.has(id))
}

pub fn Plan.lesson_for(self, pupil: Int) -> Lesson? {
  @lessons.first_where(lesson => lesson.pupil == pupil)
}

pub fn Plan.lessons_by(self, teacher: Musician) -> List<Lesson> {
  // The claims on an evening's recording rely on this to leave nobody out.
  claim result == @lessons.filter(lesson => lesson.teacher == teacher)

  @lessons.filter(lesson => lesson.teacher == teacher)
}

// Whether this lesson's pupil has the teacher to themselves, or would if it were added.
pub fn Plan.is_private(self, lesson: Lesson) -> Bool {
  @lessons.all(other => other.teacher != lesson.teacher or other == lesson)
}

pub fn Plan.places(self) -> List<Lesson> { @lessons_by(:drillmaster) }

pub fn Plan.has_sectional(self) -> Bool { not @places().is_empty() }

pub fn Plan.cost(self) -> Int {
  claim result == 100 * @lessons.count(lesson => lesson.teacher == :drillmaster)

  place_price * @places().size
}

// Why this player can't teach or learn, if they're somebody's pupil already.
fn Plan.as_pupil(self, id: Int) -> Objection? {
  if (try @lesson_for(id)).is_place() { :in_sectional } else { :learning }
}

// Why this musician can't take one more pupil for this phrase.
pub fn Plan.teacher_objection(self, band: Band, teacher: Musician, phrase: Phrase) -> Objection? {
  if teacher is :player(id) {
    if not band.has_pan(id) { return :no_pan }
    if not can_teach(band, teacher, phrase) { return :nothing_to_teach }
    if @crew.has(id) { return :at_gig }
    if @as_pupil(id) is some(objection) { return objection }
  }

  if @lessons.any(lesson => lesson.teacher == teacher and lesson.phrase != phrase) {
    return if teacher == :drillmaster { :other_sectional } else { :teaching }
  }

  if @lessons_by(teacher).size >= seats(band, teacher) {
    return if teacher == :drillmaster { :sectional_full } else { :full }
  }

  none
}

// Why this player can't take a lesson.
pub fn Plan.pupil_objection(self, band: Band, pupil: Int) -> Objection? {
  if not band.has_pan(pupil) { return :no_pan }
  if @crew.has(pupil) { return :at_gig }
  if @as_pupil(pupil) is some(objection) { return objection }
  if @lessons.any(lesson => lesson.teacher == :player(pupil)) { return :teaching }
  none
}

// Why this lesson's pupil can't take it, even if its teacher has room.
pub fn Plan.objection_to(self, band: Band, lesson: Lesson) -> Objection? {
  if @pupil_objection(band, lesson.pupil) is some(objection) { return objection }
  if lesson.has_nothing_to_mend(band) { :nothing_to_mend } else { none }
}

pub fn Plan.allows(self, band: Band, lesson: Lesson) -> Bool {
  lesson.teacher != :player(lesson.pupil)
    and @teacher_objection(band, lesson.teacher, lesson.phrase) is none
    and @objection_to(band, lesson) is none
}

// A lesson that isn't allowed is left out.
pub fn Plan.add(edit self, band: Band, lesson: Lesson) {
  claim @crew == old @crew
  claim @lessons
    == if (old self).allows(band, lesson) { old @lessons + [lesson] } else { old @lessons }
  claim @cost()
    == (old self).cost() + if (old self).allows(band, lesson) { lesson.price() } else { 0 }
  claim if (old self).fits(band) { @fits(band) }
  claim if (old self).has_seats_for_all(band) { @has_seats_for_all(band) }

  if not @allows(band, lesson) { return }
  prove @lessons.count(other => other.teacher == lesson.teacher) < seats(band, lesson.teacher)
  @lessons.push(lesson)

  prove every id, player in band.players {
    if (old self).has_seats_for_all(band) {
      @lessons.count(other => other.teacher == :player(id)) <= player.person.seats
    }
  }
}

// The plan with this crew, and whichever of these lessons are still possible and within the budget.
pub fn rebuilt(band: Band, crew: [Int], lessons: [Lesson], budget: Int = 0) -> Plan {
  require crew.all(id => band.has_pan(id)) and budget >= 0
  claim result.cost() <= budget
  claim result.crew == crew and result.fits(band) and result.has_seats_for_all(band)
  claim every lesson in result.lessons { lessons.has(lesson) }

  // A lesson is left out only if it couldn't be added by hand.
  claim every lesson in lessons {
    result.lessons.has(lesson)
      or not result.allows(band, lesson)
      or result.cost() + lesson.price() > budget
  }

  var plan = Plan(crew: crew)
  for done, lesson in lessons {
    // The plan only fills up and grows dearer, so what it has turned away stays out of reach.
    invariant every earlier in lessons[..done] {
      plan.lessons.has(earlier)
        or not plan.allows(band, earlier)
        or plan.cost() + earlier.price() > budget
    }

    if plan.cost() + lesson.price() <= budget { plan.add(band, lesson) }
  }

  plan
}

// What the claims on Plan come to, said without the helpers that they share with the code.
pub proof fn everyone_has_one_task_and_a_pan(plan: Plan, band: Band, lesson: Lesson) {
  require plan.fits(band) and plan.lessons.has(lesson)
  claim not plan.crew.has(lesson.pupil) and band.players[lesson.pupil].pan is not none
  claim if lesson.teacher is :player(id) {
    not plan.crew.has(id) and band.players[id].pan is not none
  }

  claim every id in plan.crew { band.players[id].pan is not none }
}

// A player with a place does nothing else that evening, and there's one sectional, of six at most.
pub proof fn a_sectional_stands_apart(plan: Plan, band: Band, id: Int, phrase: Phrase) {
  require plan.fits(band) and plan.has_seats_for_all(band)
  require plan.lessons.has(Lesson { teacher: :drillmaster, pupil: id, phrase })
  claim not plan.crew.has(id) and band.players[id].pan is not none
  claim any beat in band.players[id].memory(phrase).beats { beat is :wrong(_) }
  claim every lesson in plan.lessons {
    lesson.teacher != :player(id)
      and (lesson.pupil != id or lesson.teacher == :drillmaster)
      and (lesson.teacher != :drillmaster or lesson.phrase == phrase)
  }

  claim plan.lessons.count(lesson => lesson.teacher == :drillmaster) <= 6
}

// Some of a plan's lessons always leave room for another of them.
pub proof fn leaves_room(band: Band, whole: Plan, part: Plan, lesson: Lesson) {
  require whole.fits(band) and whole.has_seats_for_all(band) and whole.lessons.has(lesson)
  require part.crew.is_empty() and not part.lessons.has(lesson)
  require every other in part.lessons { whole.lessons.has(other) }
  claim part.allows(band, lesson)
  claim if lesson.is_place() { part.cost() + lesson.price() <= whole.cost() }

  // With this lesson too, its teacher has no more pupils than in the whole plan, where they all
  // fit.
  pigeonhole(
    part.lessons_by(lesson.teacher) + [lesson],
    other => other,
    whole.lessons_by(lesson.teacher),
  )
  prove if lesson.teacher is :player(id) {
    band.ids()[id] == id
      and whole.lessons.count(other => other.teacher == :player(id))
        <= band.players[id].person.seats
  }

  prove whole.lessons_by(lesson.teacher).size <= seats(band, lesson.teacher)
}

// Some of a plan's lessons never cost more than all of them.
pub proof fn costs_no_more(whole: Plan, part: Plan) {
  require every lesson in part.lessons { whole.lessons.has(lesson) }
  claim part.cost() <= whole.cost()

  pigeonhole(part.places(), lesson => lesson, whole.places())
}
