// What becomes of the lessons that a gig cancels.
import ./advice
import ./game { Game }
import ./plan { Lesson, rebuilt }

fn hold_until_gig(edit game: Game) {
  loop {
    game.hold_evening()
    advice.fill_plan(edit game)
    if game.tonights_gig() is not none or not game.has_evenings_left() { return }
  }
}

// Lessons are planned for one of the season's first three gig nights.
fn gig_night(number: Int) -> Game {
  var game = Game(7)
  advice.fill_plan(edit game)
  for _ in 0..=number { hold_until_gig(edit game) }

  game
}

type Id = Int where 0 <= it < 6

// `teach` adds one of the lessons that are open, and `teach_again` one that's set aside.
type Step = toggle | teach(u8) | teach_again(u8) | cancel(Id) | swap(Id, Id) | sell(Id) | evening

// The rules, followed one event at a time.
data Model { planned: List<Lesson>, aside: List<Lesson> = [] }

fn Model.add(edit self, game: Game, lesson: Lesson) {
  if not rebuilt(game.band, game.plan.crew, @planned).allows(game.band, lesson) { return }
  @planned.push(lesson)
  @aside.retain(other => other != lesson)
}

fn Model.follow_band_and_crew(edit self, game: Game) {
  for id in game.band.ids() {
    if game.band.has_pan(id) { continue }
    @planned.retain(lesson => not lesson.involves(id))
    @aside.retain(lesson => not lesson.involves(id))
  }

  for lesson in copy @planned {
    if game.plan.crew.any(id => lesson.involves(id)) {
      @planned.retain(other => other != lesson)
      @aside.push(lesson)
    }
  }

  if game.is_gig_booked() { return }
  for lesson in replace(edit @aside, []) { @add(game, lesson) }
}

fn take_step(edit game: Game, edit model: Model, step: Step) {
  match step {
    :toggle => game.set_gig_booked(not game.is_gig_booked())
    :teach(n) | :teach_again(n) => {
      choices = if step is :teach(_) {
        advice.open_lessons(game, game.tune().phrases)
      } else {
        copy model.aside
      }

      if choices.is_empty() or not game.has_evenings_left() { return }
      model.add(game, choices[n % choices.size])
      game.add_lesson(choices[n % choices.size])
    }
    :cancel(pupil) => {
      game.cancel_lesson(pupil)
      model.planned.retain(lesson => lesson.pupil != pupil)
    }
    :swap(one, other) => game.swap_pans(one, other)
    :sell(id) => game.make_deal(:sell_pan(id))
    :evening => {
      hold_until_gig(edit game)
      model = Model { planned: game.plan.lessons }
    }
  }

  model.follow_band_and_crew(game)
}

test "whatever is done while a gig is ticked, the right lessons come back" (steps: List<Step>) {
  var game = gig_night(each(0..3))
  var model = Model { planned: game.plan.lessons }
  for step in [Step.toggle] + steps + [Step.toggle] {
    take_step(edit game, edit model, step)
    expect game.plan.lessons == model.planned
  }
}
