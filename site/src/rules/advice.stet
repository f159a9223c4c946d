// Suggests lessons for whoever is still free. It spreads the tune as fast as it can, and is deaf to
// mistakes, so there's plenty left for a person to do better. It also suggests a sectional.
import ./band { Band }
import ./evening { at_best, hoped_for, mended_by }
import ./game { Game }
import ./mistakes { mistakes_in }
import ./plan { Pairing, place, place_price, places_in_sectional, seats }
import ./playing { Musician, musicians }
import ./tune { Phrase }

// The weights in `worth`, for each beat. A beat that's new to the yard earns its bonus on top, and
// one more for each pupil that its learner can teach.
const gained_weight = 6
const new_to_yard_bonus = 2
const known_penalty = 1
const unshared_penalty = 2

// This teacher's lesson in each of these phrases, for each player.
fn lessons_from(band: Band, teacher: Musician, phrases: [Phrase]) -> List<Pairing> {
  claim every lesson in result { lesson.teacher == teacher and phrases.has(lesson.phrase) }
  claim every phrase in phrases {
    every pupil in 0..band.players.size { result.has(Pairing { teacher, pupil, phrase }) }
  }

  phrases.flat_map(phrase => band.ids().map(pupil => Pairing { teacher, pupil, phrase }))
}

// Every lesson that could be added to tonight's plan.
pub fn open_lessons(game: Game, phrases: [Phrase]) -> List<Pairing> {
  claim every pairing in result {
    not pairing.is_place() and phrases.has(pairing.phrase) and game.plan.allows(game.band, pairing)
  }

  claim every pairing: Pairing {
    if not pairing.is_place()
        and phrases.has(pairing.phrase)
        and game.plan.allows(game.band, pairing) {
      result.has(pairing)
    }
  }

  lessons = musicians(game.band).flat_map(teacher => lessons_from(game.band, teacher, phrases))
  prove every pairing: Pairing {
    if not pairing.is_place() and game.plan.allows(game.band, pairing) {
      musicians(game.band).has(pairing.teacher) and game.band.has_player(pairing.pupil)
    }
  }

  prove every pairing: Pairing {
    if musicians(game.band).has(pairing.teacher)
        and lessons_from(game.band, pairing.teacher, phrases).has(pairing) {
      lessons.has(pairing)
    }
  }

  lessons.filter(lesson => game.plan.allows(game.band, lesson))
}

// How far into a phrase the rest of the band has got.
fn furthest_besides(band: Band, id: Int, phrase: Phrase) -> Int {
  others = band.ids().filter(other => other != id)
  others.map(other => band.players[other].memory(phrase).beats.size).max() else 0
}

// The beats that this player alone has, and so ought to be teaching.
fn unshared(band: Band, id: Int) -> Int {
  Phrase.all.sum(
    phrase => max(
      band.players[id].memory(phrase).beats.size - furthest_besides(band, id, phrase),
      0,
    )
  )
}

// Whether this lesson stays private however the rest of the plan is filled in. One that's private
// so far may not, and would lose beats to a second pupil.
fn is_surely_private(band: Band, lesson: Pairing) -> Bool { seats(band, lesson.teacher) == 1 }

// Beats that nobody in the yard has yet count most, and should go to someone who can pass them on
// to many. Otherwise whoever knows least comes first, which leaves the others free to teach. It
// counts only the beats that are sure, and is 0 just when there are none.
pub fn worth(band: Band, lesson: Pairing) -> Int {
  pupil = band.players[lesson.pupil]
  reached = at_best(band, lesson, is_surely_private(band, lesson)).beats.size
  gained = reached - pupil.memory(lesson.phrase).beats.size
  if gained == 0 { return 0 }
  new_to_yard = min(max(reached - furthest_besides(band, lesson.pupil, lesson.phrase), 0), gained)
  known = pupil.memories.sum(memory => memory.beats.size)
  max(
    gained_weight * gained
      + (new_to_yard_bonus + pupil.person.seats) * new_to_yard
      - known_penalty * known
      - unshared_penalty * unshared(band, lesson.pupil),
    1,
  )
}

// How many new beats this lesson would be listed with, if it were added to tonight's plan.
fn new_beats(game: Game, lesson: Pairing) -> Int {
  hoped_for(game.band, game.plan, lesson).beats.size
    - game.band.players[lesson.pupil].memory(lesson.phrase).beats.size
}

// Whether a person could add this by hand, and would see it listed with a new beat.
spec fn is_left_to_teach(pairing: Pairing, game: Game, phrases: [Phrase]) -> Bool {
  game.has_evenings_left()
    and phrases.has(pairing.phrase)
    and game.allows(pairing)
    and new_beats(game, pairing) > 0
}

pub fn next_lesson(game: Game, phrases: [Phrase]) -> Pairing? {
  claim if result is some(lesson) {
    not lesson.is_place() and is_left_to_teach(lesson, game, phrases)
  } else {
    every pairing: Pairing { not is_left_to_teach(pairing, game, phrases) }
  }

  if not game.has_evenings_left() { return none }
  useful = open_lessons(game, phrases).filter(lesson => new_beats(game, lesson) > 0)
  best = try useful.max_by(lesson => worth(game.band, lesson))
  if worth(game.band, best) > 0 { return best }

  // What's left is listed with a new beat and has no worth, so it gives that beat only while it's
  // private. It has waited until nobody else could use its teacher's other seats.
  useful.max_by(lesson => new_beats(game, lesson))
}

pub fn fill_plan(edit game: Game) {
  claim game.cash == old game.cash and game.plan.places() == old game.plan.places()
  claim every pairing: Pairing { not is_left_to_teach(pairing, game, game.tune().phrases) }

  phrases = game.tune().phrases
  while next_lesson(game, phrases) is some(lesson) { game.add_pairing(lesson) }
}

// Why no sectional can be suggested.
pub type Obstacle = already_planned | nothing_to_mend | nobody_free | too_dear

// The places that are open on this phrase, money aside, with those that mend most first.
fn open_places(game: Game, phrase: Phrase) -> List<Pairing> {
  game.band.ids()
    .map(id => place(id, phrase))
    .filter(wanted => game.plan.allows(game.band, wanted))
    .sorted_by(wanted => -mended_by(game.band, wanted).size)
}

pub fn sectional_obstacle(game: Game) -> Obstacle? {
  if game.plan.has_sectional() { return :already_planned }
  if mistakes_in(game.band).is_empty() { return :nothing_to_mend }
  if Phrase.all.all(phrase => open_places(game, phrase).is_empty()) { return :nobody_free }
  if game.cash < place_price { :too_dear } else { none }
}

pub fn plan_sectional(edit game: Game) {
  if game.plan.has_sectional() { return }
  affordable = min(game.cash / place_price, places_in_sectional)
  sectionals = game.tune().phrases.map(phrase => {
    var places = open_places(game, phrase)
    places.truncate(affordable)
    places
  })

  best =
    sectionals.max_by(places => places.sum(wanted => mended_by(game.band, wanted).size)) else return
  for wanted in best { game.add_pairing(wanted) }
}
