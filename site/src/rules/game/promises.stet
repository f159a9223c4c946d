// What the moves promise to leave alone. Each compares the game before a move with the game after.
part of game

// What the tin would have if no place were planned. So while this stays the same, each place that's
// planned has taken $100 from the tin, and no other has taken anything.
spec fn funds(game: Game) -> Int {
  game.cash + 100 * game.plan.pairings.count(pairing => pairing.teacher == :drillmaster)
}

// Whether nobody has learned or forgotten anything, and any newcomer knows nothing.
spec fn knows_the_same(before: Band, after: Band) -> Bool {
  after.players.size >= before.players.size and every id, player in after.players {
    if id < before.players.size {
      player.person == before.players[id].person and player.memories == before.players[id].memories
    } else {
      every memory in player.memories { memory.beats.is_empty() }
    }
  }
}

// Whether the tune, the diary and the scores are as they were.
spec fn is_same_night(before: Game, after: Game) -> Bool {
  after.seed == before.seed
    and after.year == before.year
    and after.diary == before.diary
    and after.verdicts == before.verdicts
}

// A gig is called off only if there are no longer enough players for it.
spec fn keeps_the_booking(before: Game, after: Game) -> Bool {
  after.is_gig_booked()
    == (before.is_gig_booked()
      and after.tonights_gig() is some(gig)
      and not gig.crew(after.band).is_empty())
}

// Whether this pairing is planned or set aside.
spec fn is_kept(pairing: Pairing, game: Game) -> Bool {
  game.plan.pairings.has(pairing) or game.set_aside.has(pairing)
}

// No pairing appears from nowhere. One is lost only with a pan, or if the gig is off and it
// couldn't be added by hand, and then its pupil is named if it had been set aside.
spec fn keeps_the_pairings(before: Game, after: Game) -> Bool {
  every pairing: Pairing {
    if is_kept(pairing, after) {
      is_kept(pairing, before)
    } else if is_kept(pairing, before) {
      (not pairing.fits(after.band) or (not after.is_gig_booked() and not after.allows(pairing)))
        and (not before.set_aside.has(pairing) or is_named_as_dropped(pairing, after.dropped.value))
    }
  }
}

// What every deal, swap and loan leaves alone: what's been learned and played, and as much of
// tonight's gig and plan as the pans allow.
spec fn keeps_the_season(before: Game, after: Game) -> Bool {
  knows_the_same(before.band, after.band)
    and is_same_night(before, after)
    and keeps_the_booking(before, after)
    and keeps_the_pairings(before, after)
}

spec fn changes_only_the_plan(before: Game, after: Game) -> Bool {
  funds(after) == funds(before) and identical(after, Game {
    ..before,
    cash: after.cash,
    plan: after.plan,
    set_aside: after.set_aside,
    dropped: after.dropped,
  })
}

// A lent pan stays its owner's, and stays lent unless its borrower now has a pan of their own.
// Either way the borrower has a pan tonight, so none of their pairings is lost for want of one.
spec fn keeps_the_loans(before: Game, after: Game) -> Bool {
  after.loans.all(loan => before.loans.has(loan)) and every loan in before.loans {
    after.owners().pan(loan.owner)?.number == before.owners().pan(loan.owner)?.number
      and after.loans.has(loan) != after.owners().has_pan(loan.borrower)
      and after.band.has_pan(loan.borrower)
  }
}

// A loan changes who plays a pan tonight, and not whose it is, the money or the judges' mark.
spec fn costs_nothing(before: Game, after: Game) -> Bool {
  funds(after) == funds(before)
    and after.owners() == before.owners()
    and judge(after.tune(), after.on_stage()) == judge(before.tune(), before.on_stage())
}
