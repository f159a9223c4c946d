// The moves that tests generate. A test can keep to the kinds that it's about, with a `where`.
import ./advice
import ./game { Game }
import ./loans { Loan }
import ./plan { Pairing, place }
import ./shop { Deal }
import ./tune { Phrase, Voice }

// A founder, or the first recruit, who may not have joined.
pub type Id = Int where 0 <= it < 7

// Most of what `teach` and `mend` ask for is refused. So `teach_open` picks one of the lessons that
// are open, `plan_again` something that's set aside, and `mend_wrong` someone's wrong phrase.
pub type Move =
  | teach(teacher: Id?, pupil: Id, phrase: Phrase)
  | mend(Id, Phrase)
  | teach_open(u8)
  | plan_again(u8)
  | mend_wrong(u8)
  | suggest
  | cancel(Id)
  | book(Bool)
  | toggle
  | swap(Id, Id)
  | lend(Id, Id)
  | take_back(Id)
  | buy(Id, Voice)
  | sell(Id)
  | tune(Id)
  | chrome(Id)
  | recruit(u8)
  | evening

fn one_of<T: Copy>(choices: [T], number: u8) -> T? {
  if choices.is_empty() { none } else { choices[number % choices.size] }
}

fn places_wanted(game: Game) -> List<Pairing> {
  all = game.tune().phrases.flat_map(phrase => game.band.ids().map(id => place(id, phrase)))
  all.filter(it => game.band.players[it.pupil].memory(it.phrase).wrong_count() > 0)
}

// What this move asks to have planned, if anything.
pub fn Move.pairing(self, game: Game) -> Pairing? {
  match self {
    :teach(some(id), pupil, phrase) => Pairing { teacher: :player(id), pupil, phrase }
    :teach(none, pupil, phrase) => Pairing { teacher: :arranger, pupil, phrase }
    :mend(pupil, phrase) => place(pupil, phrase)
    :teach_open(number) => one_of(advice.open_lessons(game, game.tune().phrases), number)
    :plan_again(number) => one_of(game.set_aside, number)
    :mend_wrong(number) => one_of(places_wanted(game), number)
    else => none
  }
}

// The deal that this move asks for, if any.
pub fn Move.deal(self, game: Game) -> Deal? {
  match self {
    :buy(id, voice) => :buy_pan(id, voice)
    :sell(id) => :sell_pan(id)
    :tune(id) => :tune_pan(id)
    :chrome(id) => :chrome_pan(id)
    :recruit(number) => :recruit(try one_of(game.hopefuls, number))
    else => none
  }
}

pub fn make(edit game: Game, move: Move) {
  match move {
    :teach(_, _, _)
      | :mend(_, _)
      | :teach_open(_)
      | :plan_again(_)
      | :mend_wrong(_) => if move.pairing(game) is some(pairing) { game.add_pairing(pairing) }
    :buy(_, _) | :sell(_) | :tune(_) | :chrome(_) | :recruit(_) => if move.deal(game)
        is some(deal) {
      game.make_deal(deal)
    }
    :suggest => {
      advice.plan_sectional(edit game)
      advice.fill_plan(edit game)
    }
    :cancel(pupil) => game.cancel_pairing(pupil)
    :book(is_booked) => game.set_gig_booked(is_booked)
    :toggle => game.set_gig_booked(not game.is_gig_booked())
    :swap(one, other) => game.swap_pans(one, other)
    :lend(owner, borrower) => game.lend(Loan { owner, borrower })
    :take_back(owner) => game.take_back(owner)
    :evening => game.hold_evening()
  }
}
