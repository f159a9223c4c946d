import json
import ./advice
import ./examples { from_arranger }
import ./game { Game }
import ./moves { Move, make }
import ./save { read_save }
import ./seasons { eighth_evening, third_evening_ticked }
import ./shop { Deal }
import ./plan { place, rebuilt }

// Suggested lessons are planned and held, until they're planned for a gig night.
fn plan_until_gig(edit game: Game) {
  loop {
    advice.fill_plan(edit game)
    if game.tonights_gig() is not none or not game.has_evenings_left() { return }
    game.hold_evening()
  }
}

// Lessons are planned for one of the season's first three gig nights.
fn planned_for_gig(number: Int) -> Game {
  var game = Game(7)
  plan_until_gig(edit game)
  for _ in 0..number {
    game.hold_evening()
    plan_until_gig(edit game)
  }

  game
}

// The moves that change the plan, the crew or the tin.
type PlanMove = Move
  where it is :toggle
    | :teach_open(_)
    | :plan_again(_)
    | :mend_wrong(_)
    | :cancel(_)
    | :swap(_, _)
    | :lend(_, _)
    | :take_back(_)
    | :sell(_)
    | :chrome(_)
    | :evening

// The rules, followed one event at a time.
data Model {
  cash: Int,
  planned: List<Pairing>,
  aside: List<Pairing> = [],
  dropped: List<Pairing> = [],
}

fn Model.add(edit self, game: Game, pairing: Pairing) {
  if not rebuilt(game.band, game.plan.crew, @planned, budget: 600).allows(game.band, pairing) {
    return
  }

  if pairing.teacher == :drillmaster {
    if @cash < 100 { return }
    @cash -= 100
  }

  @planned.push(pairing)
  @aside.retain(other => other != pairing)
}

fn Model.remove(edit self, is_gone: fn(Pairing) -> Bool) {
  @cash += 100 * @planned.count(pairing => is_gone(pairing) and pairing.teacher == :drillmaster)
  @planned.retain(pairing => not is_gone(pairing))
}

fn Model.expect_to_match(self, game: Game) {
  expect game.plan.pairings == @planned and game.set_aside == @aside and game.cash == @cash
  for (named, is_place) in [
    (game.dropped.value.lessons, false),
    (game.dropped.value.places, true),
  ] {
    lost = @dropped.filter(pairing => (pairing.teacher == :drillmaster) == is_place)
    expect named.sorted() == lost.map(pairing => pairing.pupil).sorted()
  }

  expect read_save(json.encode(game)) == game
}

fn Model.follow_band_and_crew(edit self, game: Game) {
  for id in game.band.ids() {
    if game.band.has_pan(id) { continue }
    @remove(pairing => pairing.involves(id))
    @dropped += @aside.filter(pairing => pairing.involves(id))
    @aside.retain(pairing => not pairing.involves(id))
  }

  for pairing in copy @planned {
    if game.plan.crew.any(id => pairing.involves(id)) {
      @remove(other => other == pairing)
      @aside.push(pairing)
    }
  }

  if game.is_gig_booked() { return }
  for pairing in replace(edit @aside, []) {
    @add(game, pairing)
    if not @planned.has(pairing) { @dropped.push(pairing) }
  }
}

// `game` is as it was before the move.
fn Model.follow(edit self, game: Game, move: Move) {
  if game.has_evenings_left() and move.pairing(game) is some(pairing) { @add(game, pairing) }
  if move.deal(game) is some(deal) and game.price(deal) is some(price) and price <= @cash {
    @cash -= price
  }

  if move is :cancel(pupil) { @remove(pairing => pairing.pupil == pupil) }
  if move == :evening { @cash += game.tonights_fee() }
}

// Makes each move in both, and compares them. After an evening, they go on to the next gig night.
fn expect_to_agree(take game: Game, take model: Model, moves: [Move]) {
  for move in moves {
    model.follow(game, move)
    make(edit game, move)
    if move == :toggle and game.is_gig_booked() { model.dropped = [] }
    if move == :evening {
      plan_until_gig(edit game)
      model = Model { cash: model.cash, planned: game.plan.pairings }
    }

    model.follow_band_and_crew(game)
    model.expect_to_match(game)
  }
}

test "whatever is done while a gig is ticked, the right lessons come back" (moves: List<PlanMove>) {
  game = planned_for_gig(each(0..3))
  model = Model { cash: 600, planned: game.plan.pairings }
  expect_to_agree(game, model, [Move.toggle] + moves + [Move.toggle])
}

// All four who have a pan have a place on the intro, and $200 is left. The gig would take Asha,
// Boysie and Marva.
fn with_sectional() -> Game {
  var game = eighth_evening()
  for id in [3, 1, 0, 2] { game.add_pairing(place(id, :intro)) }

  game
}

test "places come back in one order with lessons, if they can be paid for" (moves: List<PlanMove>) {
  game = with_sectional()
  model = Model { cash: 200, planned: game.plan.pairings }
  opening: List<List<Move>> = [[], [:cancel(0), :cancel(2), :teach_open(7)], [:toggle, :chrome(2)]]
  expect_to_agree(game, model, each(opening) + moves + [Move.toggle, :toggle])
}

test "a sale that calls the gig off pays for the places that come back" {
  var game = with_sectional()
  game.set_gig_booked(true)
  for deal in [
    Deal.sell_pan(2), :chrome_pan(0), :chrome_pan(1), :tune_pan(0), :tune_pan(1), :tune_pan(3),
  ] {
    game.make_deal(deal)
  }

  expect game.cash == 75 and game.is_gig_booked() and game.plan.pairings == []
  game.make_deal(:sell_pan(3))
  expect game.plan.pairings == [place(1, :intro), place(0, :intro)]
  expect game.cash == 75 + 225 - 200 and game.dropped.value == Dropped { places: [3] }
}

test "tonight's fee can't pay for a place" {
  var game = with_sectional()
  game.set_gig_booked(true)
  game.cancel_pairing(2)
  for id in [0, 1] { game.make_deal(:chrome_pan(id)) }
  game.add_pairing(place(2, :intro))
  expect game.cash == 0 and game.plan.pairings == []
}

// On the first gig night the crew are Boysie and Asha. Marva is the next best, and then Kerwin.
const boysies = Pairing { teacher: :arranger, pupil: 0, phrase: :chorus }
const marvas = Pairing { teacher: :player(1), pupil: 3, phrase: :verse }
const kerwins = Pairing { teacher: :player(1), pupil: 2, phrase: :verse }

test "a new crew's lessons are set aside too, and the earlier of two that clash comes back" {
  var game = third_evening_ticked()
  game.add_pairing(from_arranger(3, phrase: :jam))
  game.swap_pans(0, 4)
  expect game.plan.crew == [1, 3]
    and game.set_aside == [marvas, kerwins, from_arranger(3, phrase: :jam)]
  game.set_gig_booked(false)
  expect game.plan.pairings == [marvas, kerwins]
    and game.dropped.value == Dropped { lessons: [0, 3] }
}

test "lessons come back when the gig is called off, and a tick that fails forgets no names" {
  var game = third_evening_ticked()
  for id in [1, 2, 3] { game.make_deal(:sell_pan(id)) }
  expect not game.is_gig_booked() and game.plan.pairings == [boysies] and game.set_aside == []
  game.set_gig_booked(true)
  expect game.plan.pairings == [boysies] and game.dropped.value == Dropped { lessons: [3, 2] }
}

test "a lesson that's lost with a pan stays lost, though there's a new pan before unticking" {
  var game = third_evening_ticked()
  game.make_deal(:sell_pan(3))
  game.make_deal(:buy_pan(3, :guitar))
  game.set_gig_booked(false)
  expect game.plan.pairings == [boysies, kerwins] and game.dropped.value == Dropped { lessons: [3] }
}

test "a lesson that's planned again and then canceled doesn't come back" {
  // With Boysie's pan handed to Dexter, Marva goes instead. Once it's handed back, she's free.
  var game = third_evening_ticked()
  game.add_pairing(from_arranger(3, phrase: :jam))
  for _ in 0..2 { game.swap_pans(0, 4) }
  game.add_pairing(from_arranger(3, phrase: :jam))
  expect game.plan.pairings == [from_arranger(3, phrase: :jam)]
    and game.set_aside == [marvas, kerwins]
  game.cancel_pairing(3)
  game.set_gig_booked(false)
  expect game.plan.pairings == [marvas, kerwins] and game.dropped.value == Dropped { lessons: [0] }
}
