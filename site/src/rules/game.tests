fn from_arranger(pupil: Int) -> Lesson { Lesson { teacher: :arranger, pupil, phrase: :intro } }

// The arranger has taught Kerwin and then Asha, who caught more, and the first gig is tonight.
fn on_first_gig_night() -> Game {
  var game = Game(1)
  for pupil in [2, 1] {
    game.add_lesson(from_arranger(pupil))
    game.hold_evening()
  }

  game
}

test "a gig takes the best teachers out of their lessons, and pays its fee" {
  var game = on_first_gig_night()
  game.add_lesson(Lesson { teacher: :player(1), pupil: 0, phrase: :intro })
  game.add_lesson(from_arranger(3))
  game.set_gig_booked(true)
  expect game.plan.crew == [1, 2] and game.plan.lessons == [from_arranger(3)]
  game.hold_evening()
  expect game.cash == 600 + game.gigs()[0].fee
  expect game.plan == Plan()
}

test "a gig that's called off pays nothing" {
  var game = on_first_gig_night()
  game.set_gig_booked(true)
  game.set_gig_booked(false)
  game.hold_evening()
  expect game.cash == 600
}

test "a gig can't be booked when there's none, or too few know anything to play" {
  var game = Game(1)
  game.add_lesson(from_arranger(1))
  for _ in 0..3 {
    game.set_gig_booked(true)
    expect not game.is_gig_booked()
    game.hold_evening()
  }
}

test "a lesson can be canceled, and can't be in a phrase that the tune doesn't have" {
  var game = Game(1)
  game.add_lesson(from_arranger(1))
  game.cancel_lesson(1)
  game.add_lesson(Lesson { teacher: :arranger, pupil: 1, phrase: :climax })
  expect game.plan.lessons == []
}

test "the season ends after twelve evenings" {
  var game = Game(1)
  for _ in 0..13 { game.hold_evening() }
  game.add_lesson(from_arranger(1))
  expect game.diary.size == 12 and game.plan.lessons == []
}

test "a game reads back as it was saved" {
  var game = on_first_gig_night()
  game.set_gig_booked(true)
  expect json.try_decode<Game>(json.encode(game)) == game
}
