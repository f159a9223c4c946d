import ./band { Pan }
import ./game { Game }
import ./moves { Move, make }
import ./plan { Pairing, place }
import ./seasons { after_evenings, eighth_evening }
import ./tune { Phrase }

const marva_to_keisha = Loan { owner: 3, borrower: 5 }

// Keisha has learned the intro and the verse on Marva's pan, and Boysie the intro, which is all
// that anyone knows. Tonight's gig wants two players.
fn keisha_knows_most() -> Game {
  var game = Game(6)
  for (pupil, phrase) in [(5, Phrase.intro), (5, :verse), (0, :intro)] {
    game.lend(marva_to_keisha)
    game.add_pairing(Pairing { teacher: :arranger, pupil, phrase })
    game.hold_evening()
  }

  while game.tonights_gig() is none { game.hold_evening() }

  game
}

test "a borrower can go to the gig, and the pan comes home with a gig's wear" {
  var game = keisha_knows_most()
  drift = game.band.pan(3)?.drift else panic("Marva has her pan")
  game.lend(marva_to_keisha)
  game.set_gig_booked(true)
  expect game.plan.crew == [5, 0]
  game.hold_evening()
  expect game.band.pan(3)?.drift == drift + 8 and game.band.pan(5) is none
}

test "taking a pan back calls off a gig that needed its borrower" {
  var game = keisha_knows_most()
  game.lend(marva_to_keisha)
  game.set_gig_booked(true)
  game.take_back(3)
  expect game == keisha_knows_most()
}

test "the owner only watches, and their place is canceled for good" {
  var game = eighth_evening()
  game.add_pairing(place(0, :intro))
  expect game.cash == 500 and game.band.players[0].memory(:jam).grip == :shaky
  game.lend(Loan { owner: 0, borrower: 5 })
  is_taken_back = each(false, true)
  if is_taken_back { game.take_back(0) }
  expect game.plan.pairings == [] and game.cash == 600
  game.hold_evening()
  expect game.band.players[0].memory(:jam).grip == if is_taken_back { :settling } else { :shaky }
}

test "a borrower's place goes with the pan, and stays if they're handed another" {
  var game = eighth_evening()
  game.swap_pans(3, 4)
  game.lend(Loan { owner: 0, borrower: 3 })
  game.add_pairing(place(3, :intro))
  expect game.cash == 500
  var handed = copy game
  handed.swap_pans(4, 3)
  expect handed.plan.pairings == [place(3, :intro)] and handed.cash == 500 and handed.loans == []
  expect handed.band == eighth_evening().band
  game.take_back(0)
  expect game.plan.pairings == [] and game.cash == 600
}

// The moves that shift or wear a pan, and those that give it lessons and gigs to be played at.
type PanMove = Move
  where it is :lend(_, _)
    | :take_back(_)
    | :swap(_, _)
    | :buy(_, _)
    | :sell(_)
    | :tune(_)
    | :chrome(_)
    | :suggest
    | :toggle
    | :evening

// The rules of lending, with each pan kept beside its owner. The seventh player never joins.
data Model { pans: List<Pan?>, lent_to: List<Int?> = List.filled(7, none) }

fn Model.in_hand(self, id: Int) -> Pan? {
  if @lent_to.find(id) is some(owner) { return @pans[owner] }
  if @lent_to[id] is none { @pans[id] } else { none }
}

// `game` is as it was before the move.
fn Model.follow(edit self, game: Game, move: Move) {
  match move {
    :lend(_, 6) | :swap(6, _) | :swap(_, 6) | :buy(6, _) => {}
    :lend(owner, borrower) => if game.diary.size < 12
        and @pans[owner] is not none
        and @lent_to[owner] is none
        and @pans[borrower] is none
        and not @lent_to.has(borrower) {
      @lent_to[owner] = borrower
    }
    :take_back(owner) => @lent_to[owner] = none
    :swap(one, other) => if @lent_to[one] is none and @lent_to[other] is none {
      @pans.swap(one, other)
    }
    :buy(id, voice) => {
      price = if voice is :tenor | :seconds { 450 } else { 400 }
      if @pans[id] is none and game.cash >= price {
        @pans[id] = Pan { number: game.band.pans_made + 1, voice }
      }
    }
    :sell(id) => if @lent_to[id] is none { @pans[id] = none }
    :tune(id) => if game.cash >= 50 and edit @pans[id] is some(pan) { pan.drift = 0 }
    :chrome(id) => if game.cash >= 300 and edit @pans[id] is some(pan) { pan.is_chromed = true }
    :evening => if game.diary.size < 12 {
      for id in 0..6 {
        wear = if game.plan.crew.has(@lent_to[id].take() else id) { 8 } else { 2 }
        if edit @pans[id] is some(pan) {
          pan.drift = min(pan.drift + if pan.is_chromed { wear / 2 } else { wear }, 60)
        }
      }
    }
    else => {}
  }

  for edit borrower in @lent_to {
    if borrower is some(id) and @pans[id] is not none { borrower = none }
  }
}

test "whatever is done, each pan is where the rules say, and a loan is free and unjudged" (
  moves: List<PanMove>,
) {
  var game = after_evenings(6, each(2, 11))
  var model = Model { pans: game.band.players.map(player => player.pan) + [none] }
  for move in [Move.lend(3, 5)] + moves + [Move.evening] {
    before = copy game
    model.follow(game, move)
    make(edit game, move)
    expect game.owners().players.map(player => player.pan) == model.pans[..6]
    expect game.band.ids().all(id => game.band.pan(id) == model.in_hand(id))
    if move is :lend(_, _) | :take_back(_) {
      expect game.cash + game.plan.cost() == before.cash + before.plan.cost()
      expect game.on_stage() == before.on_stage()
    }
  }

  expect game.loans == []
}
