// The whole game, as it's saved. Every move that a person can make is a method here.
import json { Json }
import ./band { Band }
import ./compose { compose }
import ./evening { Evening }
import ./gigs { Gig, evenings_in_season, gigs_offered }
import ./plan { Lesson, Plan, rebuilt }
import ./tune { Tune }

const opening_cash = 600

// `plan` is for the coming evening, and `diary` has this season's evenings so far.
pub type Game {
  pub readonly seed: u32,
  pub readonly year: Int = 1,
  pub readonly cash: Int = opening_cash,
  pub readonly band: Band,
  pub readonly plan: Plan,
  pub readonly diary: List<Evening> = [],
}
  claim @cash >= 0
  claim @plan.fits(@band)
  claim @diary.size <= evenings_in_season

pub Game is Json

pub fn Game.new(seed: u32) -> Game { Game { seed, band: Band(), plan: Plan() } }

pub fn Game.tune(self) -> Tune { compose(@seed, @year) }

// Each year has its own luck.
fn Game.season_seed(self) -> Int { Int(@seed) * 1000 + @year }

pub fn Game.gigs(self) -> List<Gig> { gigs_offered(@season_seed()) }

pub fn Game.gig_on(self, evening: Int) -> Gig? {
  @gigs().first_where(gig => gig.evening == evening)
}

pub fn Game.has_evenings_left(self) -> Bool { @diary.size < evenings_in_season }

pub fn Game.is_gig_booked(self) -> Bool { not @plan.crew.is_empty() }

// Who tonight's gig would take. It's empty if there's no gig, or too few can perform.
pub fn Game.crew_wanted(self) -> List<Int> {
  claim every id in result { @band.has_pan(id) }

  // Nobody who could have gone instead has more beats right than someone who goes.
  claim every goes in result {
    every id, stays in @band.players {
      result.has(id)
        or not stays.can_perform()
        or stays.right_count() <= @band.players[goes].right_count()
    }
  }

  gig = @gig_on(@diary.size) else return []
  best = @band.best_teachers()
  if best.size < gig.players { [] } else { best[..gig.players] }
}

pub fn Game.set_gig_booked(edit self, is_booked: Bool) {
  crew: List<Int> = if is_booked { @crew_wanted() } else { [] }
  @plan = rebuilt(@band, crew, @plan.lessons)
}

pub fn Game.add_lesson(edit self, lesson: Lesson) {
  if @has_evenings_left() and @tune().phrases.has(lesson.phrase) { @plan.add(@band, lesson) }
}

pub fn Game.cancel_lesson(edit self, pupil: Int) {
  @plan = rebuilt(@band, @plan.crew, @plan.lessons.filter(lesson => lesson.pupil != pupil))
}

pub fn Game.tonights_fee(self) -> Int {
  if @is_gig_booked() { @gig_on(@diary.size)?.fee else 0 } else { 0 }
}

pub fn Game.hold_evening(edit self) {
  // Money comes in only if someone went out to earn it.
  claim if (old @plan).crew.is_empty() { @cash == old @cash }
  claim if (old self).has_evenings_left() {
    @cash == old @cash + (old self).tonights_fee() and @diary.size == old @diary.size + 1
  } else {
    identical(self, old self)
  }

  if not @has_evenings_left() { return }
  evening = Evening(@season_seed(), @diary.size, @band, @plan)
  @cash += @tonights_fee()
  @plan = Plan()
  @band = evening.band_after()
  @diary.push(evening)
}
