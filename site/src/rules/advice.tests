// These play whole seasons, to check that the game rewards what it's meant to.
import ./tune { Voice }

// A thrifty captain spends nothing. An ambitious one grows the band, and a careful one mends
// mistakes too.
type Style = thrifty | ambitious | careful

fn buy_pans(edit game: Game) {
  for id in game.band.ids() {
    scarcest =
      Voice.all.min_by(voice => game.band.players.count(player => player.pan?.voice == voice))
    game.make_deal(:buy_pan(id, scarcest else panic("there are four voices")))
  }
}

fn grow(edit game: Game) {
  buy_pans(edit game)
  is_equipped = game.band.ids().all(id => game.band.has_pan(id))
  person = game.hopefuls.last() else return
  if is_equipped
      and game.diary.size < 7
      and game.can_afford(:recruit(person))
      and game.cash >= person.fee + 450 {
    game.make_deal(:recruit(person))
    grow(edit game)
  }
}

fn tune_pans(edit game: Game, worse_than: Int) {
  for id in game.band.ids() {
    if (game.band.pan(id)?.drift else 0) > worse_than { game.make_deal(:tune_pan(id)) }
  }
}

fn careful_worth(band: Band, lesson: Pairing) -> Int {
  had = band.players[lesson.pupil].memory(lesson.phrase)
  worth(band, lesson) + 10 * (had.wrong_count() - at_best(band, lesson, false).wrong_count())
}

fn plan_carefully(edit game: Game) {
  loop {
    best = open_lessons(game, game.tune().phrases)
        .max_by(lesson => careful_worth(game.band, lesson))
      else return
    if careful_worth(game.band, best) <= 0 { return }
    game.add_pairing(best)
  }
}

fn play_season(edit game: Game, style: Style) {
  while game.has_evenings_left() {
    if style != :thrifty {
      grow(edit game)
      game.set_gig_booked(game.diary.size < 7 or game.cash < 300)
    }

    if style == :careful {
      tune_pans(edit game, 25)
      plan_carefully(edit game)
    } else {
      fill_plan(edit game)
    }

    game.hold_evening()
  }

  if style != :thrifty { tune_pans(edit game, 12) }
  game.compete()
}

fn first_score(seed: u32, style: Style) -> Int {
  var game = Game(seed)
  play_season(edit game, style)
  game.verdicts[0].card.total()
}

test "the first suggestion gives the intro to whoever can pass it on to most" {
  var game = Game(1)
  fill_plan(edit game)
  expect game.plan.pairings == [Pairing { teacher: :arranger, pupil: 0, phrase: :intro }]
}

test "whoever alone knows a phrase is left free to teach it" {
  var game = Game(1)
  fill_plan(edit game)
  game.hold_evening()
  fill_plan(edit game)
  expect game.plan.pairings_with(:player(0)).size == 2
    and game.plan.pairings_with(:arranger).size == 1
}

test "suggestions keep the lessons that are already planned" {
  var game = Game(1)
  fill_plan(edit game)
  game.hold_evening()
  chosen = Pairing { teacher: :player(0), pupil: 2, phrase: :intro }
  game.add_pairing(chosen)
  fill_plan(edit game)
  expect game.plan.pairings[0] == chosen and game.plan.pairings.size == 3
}

// How many beats this lesson's pupil gains when the evening is really held.
fn beats_gained(game: Game, lesson: Pairing) -> Int {
  var held = copy game
  held.hold_evening()
  held.band.players[lesson.pupil].memory(lesson.phrase).beats.size
    - game.band.players[lesson.pupil].memory(lesson.phrase).beats.size
}

test "each suggested lesson gives a new beat, and none that could be added to them would" {
  var game = Game(u32(each(1..=20)))
  takes_gigs = each(false, true)
  while game.has_evenings_left() {
    if takes_gigs { grow(edit game) }
    game.set_gig_booked(takes_gigs)
    fill_plan(edit game)
    expect game.plan.pairings.filter(lesson => beats_gained(game, lesson) == 0) == []
    for lesson in open_lessons(game, game.tune().phrases) {
      var by_hand = copy game
      by_hand.add_pairing(lesson)
      expect (lesson, beats_gained(by_hand, lesson)) == (lesson, 0)
    }

    game.hold_evening()
  }
}

test "spending beats saving, and mending mistakes beats ignoring them" {
  totals = Style.all.map(style => [1, 2, 3, 4, 5].sum(seed => first_score(u32(seed), style)))
  expect totals[0] + 500 < totals[1] and totals[1] + 300 < totals[2]
}

test "a careful captain can fill the yard and win within four years" {
  var game = Game(each(1, 2, 3))
  for _ in 0..4 {
    play_season(edit game, :careful)
    game.begin_next_year()
  }

  expect game.band.players.size == 12 and game.verdicts.any(verdict => verdict.placing == 1)
}

// Tries every phrase, and adds one player at a time, working from the beats themselves.
fn plainly_best_sectional(game: Game) -> List<Pairing> {
  var best = List<Pairing>(), most_mended = 0
  for phrase in game.tune().phrases {
    var places = List<Pairing>(), mended = 0
    for beats in [3, 2, 1] {
      for id, player in game.band.players {
        pan = player.pan else continue
        is_busy = game.plan.crew.has(id) or game.plan.pairings.any(pairing => pairing.involves(id))
        mends = min(player.memory(phrase).wrong_count(), if pan.drift > 30 { 1 } else { 3 })
        if mends == beats
            and not is_busy
            and places.size < 6
            and 100 * (places.size + 1) <= game.cash {
          places.push(Pairing { teacher: :drillmaster, pupil: id, phrase })
          mended += mends
        }
      }
    }

    if mended > most_mended { (best, most_mended) = (places, mended) }
  }

  best
}

test "the suggested sectional mends the most that the tin can pay for, and lessons leave it alone" {
  var game = Game(each(1, 2, 3))
  var sizes = Set<Int>()
  while game.year < 4 {
    grow(edit game)
    game.set_gig_booked(game.diary.size % 3 != 0)
    if game.diary.size % 2 == 0 and next_lesson(game, game.tune().phrases) is some(lesson) {
      game.add_pairing(lesson)
    }

    if game.diary.size > 4 {
      (wanted, cash) = (plainly_best_sectional(game), game.cash)
      expect (sectional_obstacle(game) is none) != wanted.is_empty()
      for _ in 0..2 { plan_sectional(edit game) }
      fill_plan(edit game)
      expect game.plan.places() == wanted and game.cash == cash - 100 * wanted.size
      sizes.add(wanted.size)
    }

    fill_plan(edit game)
    game.hold_evening()
    game.compete()
    game.begin_next_year()
  }

  expect sizes.size >= 4
}
