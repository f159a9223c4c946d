// Games that have been played up to some evening, for the tests of the rules and of the page.
import ./advice
import ./examples { from_arranger }
import ./game { Game }
import ./plan { Pairing }
import ./tune { Voice }

// A game in which this many evenings have gone by on suggested lessons.
pub fn after_evenings(seed: u32, evenings: Int) -> Game {
  var game = Game(seed)
  for _ in 0..evenings {
    advice.fill_plan(edit game)
    game.hold_evening()
  }

  game
}

// Miss Pearl is to teach Boysie the chorus, and Asha to teach Marva and Kerwin the verse. There's a
// gig on offer, which would take Boysie and Asha.
pub fn third_evening() -> Game {
  var game = after_evenings(7, 2)
  advice.fill_plan(edit game)
  game
}

// That gig is ticked, and has set all three lessons aside.
pub fn third_evening_ticked() -> Game {
  var game = third_evening()
  game.set_gig_booked(true)
  game
}

// Boysie and Asha are at the gig, while the arranger teaches Kerwin the jam.
pub fn gig_night() -> Game {
  var game = after_evenings(7, 2)
  game.set_gig_booked(true)
  game.add_pairing(Pairing { teacher: :arranger, pupil: 2, phrase: :jam })
  game
}

// The tin has $600, and nothing is planned. The gig on offer would take Asha, Boysie and Marva.
// Counting from 1, the intro's wrong beats are Boysie's 1, Asha's 1 and 6, Kerwin's 1 and 8, and
// Marva's 1, 2 and 6. Boysie's and Kerwin's pans are sour.
pub fn eighth_evening() -> Game { after_evenings(6, 7) }

// The second year has reached this evening, with mistakes in the band and every gig taken.
pub fn second_season(evenings: Int) -> Game {
  var game = after_evenings(6, 12)
  game.compete()
  game.begin_next_year()
  loop {
    game.set_gig_booked(true)
    advice.fill_plan(edit game)
    if game.diary.size == evenings { return game }
    game.hold_evening()
  }
}

// The fifth year has reached this evening, with twelve players, six phrases and its lessons
// suggested. The earlier years were spent at gigs, to pay for it all.
pub fn full_yard(evenings: Int) -> Game {
  var game = Game(7)
  while game.year < 5 {
    if game.diary.size < 3 { advice.fill_plan(edit game) }
    game.set_gig_booked(true)
    game.hold_evening()
    game.compete()
    game.begin_next_year()
    if game.year > 3 and game.hopefuls.last() is some(person) {
      game.make_deal(:recruit(copy person))
    }
  }

  for person in copy game.hopefuls { game.make_deal(:recruit(person)) }
  for id in game.band.ids() { game.make_deal(:buy_pan(id, Voice.all[id % 4])) }
  loop {
    advice.fill_plan(edit game)
    if game.diary.size == evenings { return game }
    game.hold_evening()
  }
}

// That band is on evening 9, with its lessons canceled.
pub fn unplanned_full_yard() -> Game {
  var game = full_yard(8)
  for id in game.band.ids() { game.cancel_pairing(id) }

  game
}

// The arranger has taught Kerwin and then Asha, who caught more, and the first gig is tonight.
pub fn on_first_gig_night() -> Game {
  var game = Game(1)
  for pupil in [2, 1] {
    game.add_pairing(from_arranger(pupil))
    game.hold_evening()
  }

  game
}

// That band has only drilled since, and the twelfth evening is over.
pub fn on_panorama_night() -> Game {
  var game = on_first_gig_night()
  while game.has_evenings_left() { game.hold_evening() }

  game
}
