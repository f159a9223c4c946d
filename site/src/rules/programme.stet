// Lines up what's to be heard, one pass of a phrase at a time.
import ./band { Band }
import ./evening { Evening }
import ./game { Game }
import ./mistakes { Mistake }
import ./plan { Pairing, Plan, place }
import ./playing {
  Musician, Pass, alone, is_played_alone, is_played_together, musicians, part_as_taught, together,
}
import ./tune { Note, Phrase, Tune, beats_in_phrase }

const phrases_heard_at_gig = 2

// In a lesson the teacher calls, and then each pupil answers. A sectional's players play together
// before the drillmaster's call, and again after it.
pub type Occasion =
  | solo(Musician)
  | call(teacher: Musician, pupils: List<Int>)
  | answer(Pairing)
  | before_mending(pupils: List<Int>)
  | after_mending(pupils: List<Int>)
  | gig
  | run_through
  | panorama

pub data Cue { occasion: Occasion, pass: Pass }

// An evening that's been held keeps its own plan, but tonight's can change as the music plays.
pub type Night = tonight | held(Plan)

// `band` is the band as it was at the time.
pub data Programme { tune: Tune, band: Band, cues: List<Cue>, night: Night }

// The plan for this programme's evening.
pub fn Programme.plan(self, tonight: Plan) -> Plan {
  if @night is :held(plan) { plan } else { tonight }
}

// Someone who plays alone does so wherever they are that evening.
pub fn Cue.is_at_gig(self, away: [Int]) -> Bool {
  @occasion == :gig or (@occasion is :solo(:player(id)) and away.has(id))
}

// Whether this cue is set at the gig if the crew are heard in it, and in the yard if others are.
spec fn is_set_where_heard(cue: Cue, crew: [Int]) -> Bool {
  every stroke in cue.pass.strokes {
    (stroke.by is :player(id) and crew.has(id)) == cue.is_at_gig(crew)
  }
}

pub fn Programme.has_in_yard(self, away: [Int]) -> Bool {
  @cues.any(
    cue => not cue.is_at_gig(away)
      and cue.pass.strokes.any(stroke => stroke.by is :player(id) and away.has(id))
  )
}

// Whether someone who's heard in this no longer holds the pan that they play in it. An evening
// that's been held is over, so it doesn't matter where its pans are now.
pub fn Programme.has_lost_a_pan(self, now: Band) -> Bool {
  @night == :tonight
    and @cues.any(
      cue => cue.pass.strokes.any(
        stroke => stroke.by is :player(id) and now.pan(id)?.number != @band.pan(id)?.number
      )
    )
}

// The iron keeps time whenever players play together.
pub fn Cue.has_iron(self) -> Bool {
  @occasion is :before_mending(_) | :after_mending(_) | :gig | :run_through | :panorama
}

// The lessons or places that this cue is part of.
pub fn Cue.pairings(self) -> List<Pairing> {
  match @occasion {
    :call(teacher, pupils) => pupils.map(pupil => Pairing { teacher, pupil, phrase: @pass.phrase })
    :answer(lesson) => [lesson]
    :before_mending(pupils) | :after_mending(pupils) =>
      pupils.map(pupil => place(pupil, @pass.phrase))
    else => []
  }
}

// The notes that ought to be heard, which for one musician alone are the melody's.
pub fn Cue.written(self, tune: Tune) -> List<Note> {
  if @has_iron() { return tune.notes(@pass.phrase) }
  tune.melody(@pass.phrase, @pass.strokes.first()?.note.voice else :tenor)
}

fn solo_cue(band: Band, tune: Tune, musician: Musician, phrase: Phrase) -> Cue {
  claim every tonight: Plan { is_set_where_heard(result, tonight.crew) }

  Cue { occasion: :solo(musician), pass: alone(band, musician, tune, phrase) }
}

pub fn solo(band: Band, tune: Tune, musician: Musician, phrases: [Phrase]) -> Programme {
  claim result.night == :tonight and result.cues.map(cue => cue.pass.phrase) == phrases
  claim every cue in result.cues {
    cue.occasion == :solo(musician) and is_played_alone(cue.pass, band, musician, tune)
  }

  cues = phrases.map(phrase => solo_cue(band, tune, musician, phrase))
  Programme { tune, band, cues, night: :tonight }
}

// The arranger plays the phrase as it should go, and then each player who has the mistake.
pub fn comparison(band: Band, tune: Tune, mistake: Mistake) -> Programme {
  claim result.night == :tonight
  claim result.cues.map(cue => cue.occasion)
    == [Occasion.solo(:arranger)]
      + mistake.carriers.filter(id => band.has_pan(id)).map(id => Occasion.solo(:player(id)))
  claim every cue in result.cues {
    cue.pass.phrase == mistake.phrase
      and cue.occasion is :solo(musician)
      and is_played_alone(cue.pass, band, musician, tune)
  }

  carriers = mistake.carriers.filter(id => band.has_pan(id)).map(id => Musician.player(id))
  cues =
    ([Musician.arranger] + carriers).map(musician => solo_cue(band, tune, musician, mistake.phrase))
  Programme { tune, band, cues, night: :tonight }
}

// The tune's phrases in which at least one of these players has a note to play.
spec fn phrases_known(band: Band, ids: [Int], tune: Tune) -> [Phrase] {
  tune.phrases.filter(phrase => ids.flat_map(id => part_as_taught(band, id, tune, phrase)).size > 0)
}

// The phrases that none of these players has begun are left out.
fn ensemble(band: Band, ids: [Int], tune: Tune, occasion: Occasion) -> List<Cue> {
  claim result.map(cue => cue.pass.phrase) == phrases_known(band, ids, tune)
  claim every cue in result {
    cue.occasion == occasion and is_played_together(cue.pass, band, ids, tune)
  }

  // This follows from the claim above, and is a step toward `keeps_apart`.
  claim every cue in result {
    every stroke in cue.pass.strokes { stroke.by is :player(id) and ids.has(id) }
  }

  cues = tune.phrases.map(phrase => Cue { occasion, pass: together(band, ids, tune, phrase) })
  cues.filter(cue => not cue.pass.strokes.is_empty())
}

// Those who stay in the yard tonight play what they have.
pub fn run_through(band: Band, tune: Tune, tonight: Plan) -> Programme {
  spec yard = tonight.in_yard(band)
  claim result.cues.map(cue => cue.pass.phrase) == phrases_known(band, yard, tune)
  claim every cue in result.cues {
    cue.occasion == :run_through and is_played_together(cue.pass, band, yard, tune)
  }

  claim result.night == :tonight and every cue in result.cues { keeps_apart(cue, tonight) }

  cues = ensemble(band, tonight.in_yard(band), tune, :run_through)
  Programme { tune, band, cues, night: :tonight }
}

// What each cue is for, and which phrase it has.
spec fn billing(cues: [Cue]) -> [(Occasion, Phrase)] {
  cues.map(cue => (cue.occasion, cue.pass.phrase))
}

// A teacher calls just once, before the first of their pupils answers.
spec fn circle_billing(circle: [Pairing]) -> [(Occasion, Phrase)] {
  first = circle.first() else return []
  [(Occasion.call(first.teacher, circle.map(lesson => lesson.pupil)), first.phrase)]
    + circle.map(lesson => (Occasion.answer(lesson), lesson.phrase))
}

// Whether this cue is a teacher's call or a pupil's answer, just as that musician has the phrase.
spec fn is_call_or_answer(cue: Cue, band: Band, tune: Tune) -> Bool {
  match cue.occasion {
    :call(teacher, _) => is_played_alone(cue.pass, band, teacher, tune)
    :answer(lesson) => is_played_alone(cue.pass, band, :player(lesson.pupil), tune)
    else => false
  }
}

fn lesson_cues(band: Band, tune: Tune, circle: [Pairing]) -> List<Cue> {
  claim billing(result) == circle_billing(circle)
  claim every cue in result { is_call_or_answer(cue, band, tune) }

  // This follows from the claims above, and is a step toward `keeps_apart`.
  claim every cue in result {
    cue.occasion != :gig and every stroke in cue.pass.strokes {
      if stroke.by is :player(id) {
        any lesson in circle { lesson.involves(id) }
      }
    }
  }

  first = circle.first() else return []
  call = Cue {
    occasion: :call(first.teacher, circle.map(lesson => lesson.pupil)),
    pass: alone(band, first.teacher, tune, first.phrase),
  }

  [call] + circle.map(lesson => Cue {
    occasion: :answer(lesson),
    pass: alone(band, :player(lesson.pupil), tune, lesson.phrase),
  })
}

pub fn one_lesson(evening: Evening, tune: Tune, lesson: Pairing) -> Programme {
  claim result.band == evening.band_after() and result.night == :held(evening.plan)
  claim billing(result.cues) == circle_billing([lesson])
  claim every cue in result.cues { is_call_or_answer(cue, result.band, tune) }

  band = evening.band_after()
  Programme { tune, band, cues: lesson_cues(band, tune, [lesson]), night: :held(evening.plan) }
}

// Whether the players who are heard in this cue are where the plan put them.
spec fn keeps_apart(cue: Cue, plan: Plan) -> Bool {
  every stroke in cue.pass.strokes {
    if stroke.by is :player(id) { plan.crew.has(id) == (cue.occasion == :gig) }
  }
}

fn circle_cues(band: Band, tune: Tune, plan: Plan, teacher: Musician) -> List<Cue> {
  claim billing(result) == circle_billing(plan.pairings_with(teacher))
  claim every cue in result { is_call_or_answer(cue, band, tune) }
  claim every cue in result { keeps_apart(cue, plan) }

  lesson_cues(band, tune, plan.pairings_with(teacher))
}

// Each teacher's call and answers, starting with the arranger's.
spec fn lessons_billing(band: Band, plan: Plan) -> [(Occasion, Phrase)] {
  musicians(band).flat_map(teacher => circle_billing(plan.pairings_with(teacher)))
}

fn all_lessons(band: Band, tune: Tune, plan: Plan) -> List<Cue> {
  claim billing(result) == lessons_billing(band, plan)
  claim every cue in result { is_call_or_answer(cue, band, tune) }
  claim every cue in result { keeps_apart(cue, plan) }

  teachers = musicians(band)
  var cues = List<Cue>()
  for done, teacher in teachers {
    // The cues so far are those of the teachers so far, in order.
    invariant billing(cues)
      == teachers[..done].flat_map(earlier => circle_billing(plan.pairings_with(earlier)))

    cues.append(circle_cues(band, tune, plan, teacher))
  }

  cues
}

spec fn sectional_billing(plan: Plan) -> [(Occasion, Phrase)] {
  first = plan.places().first() else return []
  pupils = plan.places().map(held => held.pupil)
  [
    (Occasion.before_mending(pupils), first.phrase),
    (Occasion.call(:drillmaster, pupils), first.phrase),
    (Occasion.after_mending(pupils), first.phrase),
  ]
}

// Whether this cue is the sectional as its players came, the drillmaster's call, or the sectional
// as he left it.
spec fn is_of_sectional(cue: Cue, came: Band, left: Band, tune: Tune) -> Bool {
  match cue.occasion {
    :before_mending(pupils) => is_played_together(cue.pass, came, pupils, tune)
    :call(:drillmaster, _) => is_played_alone(cue.pass, left, :drillmaster, tune)
    :after_mending(pupils) => is_played_together(cue.pass, left, pupils, tune)
    else => false
  }
}

fn sectional_cues(came: Band, left: Band, tune: Tune, plan: Plan) -> List<Cue> {
  claim billing(result) == sectional_billing(plan)
  claim every cue in result { is_of_sectional(cue, came, left, tune) }
  claim every cue in result { keeps_apart(cue, plan) }

  phrase = plan.places().first()?.phrase else return []
  pupils = plan.places().map(held => held.pupil)
  [
    Cue { occasion: :before_mending(pupils), pass: together(came, pupils, tune, phrase) },
    Cue { occasion: :call(:drillmaster, pupils), pass: alone(left, :drillmaster, tune, phrase) },
    Cue { occasion: :after_mending(pupils), pass: together(left, pupils, tune, phrase) },
  ]
}

pub fn sectional(evening: Evening, tune: Tune) -> Programme {
  claim result.band == evening.band_after() and result.night == :held(evening.plan)
  claim billing(result.cues) == sectional_billing(evening.plan)
  claim every cue in result.cues { is_of_sectional(cue, evening.band, result.band, tune) }

  band = evening.band_after()
  Programme {
    tune,
    band,
    cues: sectional_cues(evening.band, band, tune, evening.plan),
    night: :held(evening.plan),
  }
}

// An evening is its lessons, its sectional, a moment of the gig, and then everyone in the yard
// playing what they have.
pub fn whole_evening(evening: Evening, tune: Tune) -> Programme {
  spec after = result.band
  spec crew = evening.plan.crew
  spec yard = evening.in_yard()
  spec gig_phrases = phrases_known(after, crew, tune)
  claim after == evening.band_after() and result.night == :held(evening.plan)

  // These are all of the cues, in order, so no lesson goes unheard.
  claim billing(result.cues)
    == lessons_billing(after, evening.plan)
      + sectional_billing(evening.plan)
      + gig_phrases[..min(gig_phrases.size, phrases_heard_at_gig)].map(
        phrase => (Occasion.gig, phrase)
      )
      + phrases_known(after, yard, tune).map(phrase => (Occasion.run_through, phrase))

  // Everyone is heard to play just what they've been taught, up to and including tonight.
  claim every cue in result.cues {
    match cue.occasion {
      :gig => is_played_together(cue.pass, after, crew, tune)
      :run_through => is_played_together(cue.pass, after, yard, tune)
      :before_mending(_) | :after_mending(_) => is_of_sectional(cue, evening.band, after, tune)
      else => is_call_or_answer(cue, after, tune)
    }
  }

  // Whoever is heard at the gig isn't heard in the yard that evening.
  claim every cue in result.cues { keeps_apart(cue, evening.plan) }

  band = evening.band_after()
  lessons = all_lessons(band, tune, evening.plan)
  mending = sectional_cues(evening.band, band, tune, evening.plan)
  var at_gig = ensemble(band, evening.plan.crew, tune, :gig)
  at_gig.truncate(phrases_heard_at_gig)
  in_yard = ensemble(band, evening.in_yard(), tune, :run_through)
  Programme { tune, band, cues: lessons + mending + at_gig + in_yard, night: :held(evening.plan) }
}

pub fn at_panorama(game: Game) -> Programme {
  // What's played is what the judges are given, with nothing added or left out.
  claim result.cues.map(cue => cue.pass) == game.on_stage()
  claim result.tune == game.tune() and result.cues.all(cue => cue.occasion == :panorama)

  cues = game.on_stage().map(pass => Cue { occasion: :panorama, pass })
  Programme { tune: game.tune(), band: game.band, cues, night: :held(Plan()) }
}

// The passes with only the strokes of the first few beats, counting from the start of the
// programme.
pub fn Programme.heard_in(self, beats: Int) -> List<Pass> {
  // The judges count nothing before it's played, and have missed nothing once it has been.
  claim result.size == @cues.size
  claim every number, pass in result {
    if beats >= (number + 1) * beats_in_phrase { pass == @cues[number].pass }
  }

  claim every number, pass in result {
    if beats <= number * beats_in_phrase { pass.strokes.is_empty() }
  }

  List.filled_by(@cues.size, number => {
    pass = @cues[number].pass
    Pass {
      ..pass,
      strokes: pass.strokes.filter(stroke => number * beats_in_phrase + stroke.note.beat() < beats),
    }
  })
}
