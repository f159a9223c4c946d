// Suggests lessons for whoever is still free. It spreads the tune as fast as it can, and is deaf to
// mistakes, so there's plenty left for a person to do better.
import ./band { Band }
import ./evening { at_best }
import ./game { Game }
import ./plan { Lesson }
import ./playing { Musician }
import ./tune { Phrase }

// Every lesson that could be added to tonight's plan.
pub fn open_lessons(game: Game, phrases: [Phrase]) -> List<Lesson> {
  ids = game.band.ids()
  teachers = [Musician.arranger] + ids.map(id => Musician.player(id))
  lessons = teachers.flat_map(teacher => phrases.flat_map(phrase => ids.map(pupil => Lesson {
    teacher,
    pupil,
    phrase,
  })))

  lessons.filter(lesson => game.plan.allows(game.band, lesson))
}

// Beats that nobody in the yard has yet count most, and should go to someone who can pass them on
// to many. Otherwise whoever knows least comes first, which leaves the others free to teach.
pub fn worth(band: Band, lesson: Lesson) -> Int {
  pupil = band.players[lesson.pupil]
  known = at_best(band, lesson, false).beats.size
  gained = known - pupil.memory(lesson.phrase).beats.size
  if gained == 0 { return 0 }
  furthest = band.players.map(player => player.memory(lesson.phrase).beats.size).max() else 0
  new_to_yard = max(known - furthest, 0)
  learned = pupil.memories.sum(memory => memory.beats.size)
  max(6 * gained + new_to_yard * (2 + pupil.person.seats) - learned, 1)
}

pub fn fill_plan(edit game: Game) {
  if not game.has_evenings_left() { return }
  phrases = game.tune().phrases
  for _ in 0..game.band.players.size {
    best = open_lessons(game, phrases).max_by(lesson => worth(game.band, lesson)) else return
    if worth(game.band, best) == 0 { return }
    game.add_lesson(best)
  }
}
