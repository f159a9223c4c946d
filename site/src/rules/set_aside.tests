// What becomes of the lessons that a gig cancels.
import json
import ./advice
import ./game { Game, read_save }
import ./plan { Lesson, rebuilt }

fn hold_until_gig(edit game: Game) {
  loop {
    game.hold_evening()
    advice.fill_plan(edit game)
    if game.tonights_gig() is not none or not game.has_evenings_left() { return }
  }
}

// Lessons are planned for one of the season's first three gig nights.
fn gig_night(number: Int) -> Game {
  var game = Game(7)
  advice.fill_plan(edit game)
  for _ in 0..=number { hold_until_gig(edit game) }

  game
}

type Id = Int where 0 <= it < 6

// `teach` adds one of the lessons that are open, and `teach_again` one that's set aside.
type Step = toggle | teach(u8) | teach_again(u8) | cancel(Id) | swap(Id, Id) | sell(Id) | evening

// The rules, followed one event at a time.
data Model { planned: List<Lesson>, aside: List<Lesson> = [], dropped: List<Int> = [] }

fn Model.add(edit self, game: Game, lesson: Lesson) {
  if not rebuilt(game.band, game.plan.crew, @planned).allows(game.band, lesson) { return }
  @planned.push(lesson)
  @aside.retain(other => other != lesson)
}

fn Model.follow_band_and_crew(edit self, game: Game) {
  for id in game.band.ids() {
    if game.band.has_pan(id) { continue }
    @planned.retain(lesson => not lesson.involves(id))
    @dropped += @aside.filter(lesson => lesson.involves(id)).map(lesson => lesson.pupil)
    @aside.retain(lesson => not lesson.involves(id))
  }

  for lesson in copy @planned {
    if game.plan.crew.any(id => lesson.involves(id)) {
      @planned.retain(other => other != lesson)
      @aside.push(lesson)
    }
  }

  if game.is_gig_booked() { return }
  for lesson in replace(edit @aside, []) {
    @add(game, lesson)
    if not @planned.has(lesson) { @dropped.push(lesson.pupil) }
  }
}

fn take_step(edit game: Game, edit model: Model, step: Step) {
  match step {
    :toggle => {
      game.set_gig_booked(not game.is_gig_booked())
      if game.is_gig_booked() { model.dropped = [] }
    }
    :teach(n) | :teach_again(n) => {
      choices = if step is :teach(_) {
        advice.open_lessons(game, game.tune().phrases)
      } else {
        copy model.aside
      }

      if choices.is_empty() or not game.has_evenings_left() { return }
      model.add(game, choices[n % choices.size])
      game.add_lesson(choices[n % choices.size])
    }
    :cancel(pupil) => {
      game.cancel_lesson(pupil)
      model.planned.retain(lesson => lesson.pupil != pupil)
    }
    :swap(one, other) => game.swap_pans(one, other)
    :sell(id) => game.make_deal(:sell_pan(id))
    :evening => {
      hold_until_gig(edit game)
      model = Model { planned: game.plan.lessons }
    }
  }

  model.follow_band_and_crew(game)
}

test "whatever is done while a gig is ticked, the right lessons come back" (steps: List<Step>) {
  var game = gig_night(each(0..3))
  var model = Model { planned: game.plan.lessons }
  for step in [Step.toggle] + steps + [Step.toggle] {
    take_step(edit game, edit model, step)
    expect game.plan.lessons == model.planned and game.set_aside == model.aside
    expect game.dropped.sorted() == model.dropped.sorted()
    expect read_save(json.encode(game)) == game
  }
}

// On the first gig night the crew are Boysie and Asha. Marva is the next best, and then Kerwin.
const boysies = Lesson { teacher: :arranger, pupil: 0, phrase: :chorus }
const marvas = Lesson { teacher: :player(1), pupil: 3, phrase: :verse }
const kerwins = Lesson { teacher: :player(1), pupil: 2, phrase: :verse }

fn ticked() -> Game {
  var game = gig_night(0)
  game.set_gig_booked(true)
  game
}

fn jam_for(pupil: Int) -> Lesson { Lesson { teacher: :arranger, pupil, phrase: :jam } }

test "a new crew's lessons are set aside too, and the earlier of two that clash comes back" {
  var game = ticked()
  game.add_lesson(jam_for(3))
  game.swap_pans(0, 4)
  expect game.plan.crew == [1, 3] and game.set_aside == [marvas, kerwins, jam_for(3)]
  game.set_gig_booked(false)
  expect game.plan.lessons == [marvas, kerwins] and game.dropped == [0, 3]
}

test "lessons come back when the gig is called off, and a tick that fails forgets no names" {
  var game = ticked()
  for id in [1, 2, 3] { game.make_deal(:sell_pan(id)) }
  expect not game.is_gig_booked() and game.plan.lessons == [boysies] and game.set_aside == []
  game.set_gig_booked(true)
  expect game.plan.lessons == [boysies] and game.dropped == [3, 2]
}

test "a lesson that's lost with a pan stays lost, though there's a new pan before unticking" {
  var game = ticked()
  game.make_deal(:sell_pan(3))
  game.make_deal(:buy_pan(3, :guitar))
  game.set_gig_booked(false)
  expect game.plan.lessons == [boysies, kerwins] and game.dropped == [3]
}

test "a lesson that's planned again and then canceled doesn't come back" {
  // With Boysie's pan lent out, Marva goes in his place. Once he has it back, she's free.
  var game = ticked()
  game.add_lesson(jam_for(3))
  for _ in 0..2 { game.swap_pans(0, 4) }
  game.add_lesson(jam_for(3))
  expect game.plan.lessons == [jam_for(3)] and game.set_aside == [marvas, kerwins]
  game.cancel_lesson(3)
  game.set_gig_booked(false)
  expect game.plan.lessons == [marvas, kerwins] and game.dropped == [0]
}

test "a season that was saved with its gig ticked, before lessons were set aside, opens as it was" {
  var game = ticked()
  game.add_lesson(jam_for(2))
  (saved, _) = json.encode(game).cut_text(`,"set_aside"`)
  opened = read_save("{saved}\}") else panic("it should load")
  expect opened.plan == game.plan and opened.band == game.band and opened.set_aside == []
}
