import ./examples { from_arranger }
import ./moves { Move, make }
import ./save { read_save }
import ./seasons { on_first_gig_night, on_panorama_night }

test "a gig takes the best teachers out of their lessons, and pays its fee" {
  var game = on_first_gig_night()
  game.add_pairing(Pairing { teacher: :player(1), pupil: 0, phrase: :intro })
  game.add_pairing(from_arranger(3))
  game.set_gig_booked(true)
  expect game.plan.crew == [1, 2] and game.plan.pairings == [from_arranger(3)]
  game.hold_evening()
  expect game.cash == 600 + game.gigs()[0].fee
  expect game.plan == Plan()
}

test "a gig that's called off pays nothing" {
  var game = on_first_gig_night()
  game.set_gig_booked(true)
  game.set_gig_booked(false)
  game.hold_evening()
  expect game.cash == 600
}

test "a gig can't be booked when there's none, or too few know anything to play" {
  var game = Game(1)
  game.add_pairing(from_arranger(1))
  for _ in 0..3 {
    game.set_gig_booked(true)
    expect not game.is_gig_booked()
    game.hold_evening()
  }
}

test "a lesson can be canceled, and can't be in a phrase that the tune doesn't have" {
  var game = Game(1)
  game.add_pairing(from_arranger(1))
  game.cancel_pairing(1)
  game.add_pairing(Pairing { teacher: :arranger, pupil: 1, phrase: :climax })
  expect game.plan.pairings == []
}

test "canceling a lesson leaves the others, and so does a purchase" {
  var game = on_first_gig_night()
  lessons =
    [0, 3].map(pupil => Pairing { teacher: :player(1), pupil, phrase: :intro }) + [from_arranger(2)]
  for lesson in lessons { game.add_pairing(lesson) }
  game.make_deal(:tune_pan(0))
  expect game.plan.pairings == lessons
  canceled = each(lessons)
  game.cancel_pairing(canceled.pupil)
  expect game.plan.pairings == lessons.filter(lesson => lesson != canceled)
}

test "the season ends after twelve evenings" {
  var game = Game(1)
  for _ in 0..13 { game.hold_evening() }
  game.add_pairing(from_arranger(1))
  expect game.diary.size == 12 and game.plan.pairings == []
}

test "a pan is paid for once, and only if there's the money" {
  var game = Game(1)
  for _ in 0..2 { game.make_deal(:buy_pan(4, :guitar)) }
  game.make_deal(:buy_pan(5, :bass))
  expect game.cash == 200 and game.band.pan(4)?.voice == :guitar and game.band.pan(5) is none
}

test "tuning and chrome are charged only when they change something" {
  var game = Game(1)
  for deal in [Deal.tune_pan(2), :tune_pan(2), :tune_pan(5), :chrome_pan(2), :chrome_pan(2)] {
    game.make_deal(deal)
  }

  pan = game.band.pan(2) else panic("Kerwin has a pan")
  expect game.cash == 250 and pan.drift == 0 and pan.is_chromed
}

test "a hopeful joins once, with no pan, and a stranger can't" {
  var game = Game(1)
  person = copy game.hopefuls[0]
  for deal in [Deal.recruit(person), :recruit(person), :recruit(:asha)] { game.make_deal(deal) }
  expect game.cash == 600 - person.fee and game.hopefuls.size == 2
  expect game.band.players.size == 7 and not game.band.has_pan(6)
}

test "a player who gives up their pan drops out of the plan" {
  var game = on_first_gig_night()
  game.add_pairing(from_arranger(3))
  game.set_gig_booked(true)
  game.swap_pans(3, 4)
  expect game.plan.pairings == [] and game.plan.crew == [1, 2]
  game.make_deal(:sell_pan(1))
  expect game.cash == 825 and not game.is_gig_booked()
}

test "the best teacher can't be hidden from a gig by handing their pan over" {
  var game = Game(1)
  for pupil in [1, 2, 3] {
    game.add_pairing(from_arranger(pupil))
    game.hold_evening()
  }

  while game.tonights_gig() is none { game.hold_evening() }
  best = game.band.best_teachers()[0]
  game.swap_pans(best, 4)
  game.set_gig_booked(true)
  expect game.is_gig_booked() and not game.plan.crew.has(best)
  game.swap_pans(best, 4)
  expect game.plan.crew.has(best)
}

test "Panorama comes once, after the last evening, and then the band can't be changed" {
  var early = on_first_gig_night()
  early.compete()
  early.begin_next_year()
  expect early == on_first_gig_night()

  var game = on_panorama_night()
  for _ in 0..2 { game.compete() }
  judged = copy game
  game.make_deal(:tune_pan(1))
  game.swap_pans(1, 5)
  expect game == judged
    and game.verdicts.map(verdict => (verdict.players, verdict.placing)) == [(2, 6)]
}

test "the prize funds the next year, with the same band and a tune that nobody knows" {
  var game = on_panorama_night()
  game.make_deal(:tune_pan(1))
  game.compete()
  for _ in 0..2 { game.begin_next_year() }
  expect (game.year, game.cash, game.diary.size) == (2, 550 + 500, 0)
  expect game.band.players.size == 6 and game.band.pan(1)?.drift == 20
  expect game.band.players.map(player => player.attention()) == [7, 9, 5, 7, 5, 9]
  expect game.on_stage().size == 8 and game.on_stage().all(pass => pass.strokes.is_empty())
}

test "whatever is tried, the diary shows a lesson for every phrase that anyone plays" (
  moves: List<Move>,
) {
  var game = on_first_gig_night()
  for move in moves { make(edit game, move) }

  lessons = game.diary.flat_map(evening => evening.plan.lessons())
  for pass in game.on_stage() {
    for stroke in pass.strokes {
      expect lessons.any(
        lesson => stroke.by == :player(lesson.pupil) and lesson.phrase == pass.phrase
      )
    }
  }

  for evening in game.diary {
    for pairing in evening.plan.pairings {
      expect evening.plan.pairings_with(pairing.teacher).size
        <= plan.seats(evening.band, pairing.teacher)
    }
  }

  expect read_save(json.encode(game)) == game
}
