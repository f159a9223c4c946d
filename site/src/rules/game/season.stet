// The moves that let time pass: an evening, Panorama and the new year.
part of game

pub fn Game.tonights_fee(self) -> Int {
  claim if @plan.crew.is_empty() {
    result == 0
  } else {
    any gig in @gigs() {
      gig.evening == @diary.size and gig.players == @plan.crew.size and gig.fee == result
    }
  }

  if @is_gig_booked() { @tonights_gig()?.fee else 0 } else { 0 }
}

// Whether this is the same pan, 2 cents further out or 8 after a gig, or half that if it's chromed.
spec fn is_worn(was: Pan, now: Pan, was_at_gig: Bool) -> Bool {
  wear = (if was_at_gig { 8 } else { 2 }) / (if was.is_chromed { 2 } else { 1 })
  now == Pan { ..was, drift: now.drift } and now.drift == min(was.drift + wear, 60)
}

pub fn Game.hold_evening(edit self) {
  // Money comes in only if someone went out to earn it.
  claim if (old @plan).crew.is_empty() { @cash == old @cash }
  claim if (old self).has_evenings_left() {
    @cash == old @cash + (old self).tonights_fee() and @diary.size == old @diary.size + 1
  } else {
    identical(self, old self)
  }

  // The band learns what this evening's plan teaches it, and the diary has that evening.
  claim if (old self).has_evenings_left() {
    @diary.last() is some(held)
      and held.band == old @band
      and held.plan == old @plan
      and @band == exchanged(held.band_after(), old @loans)
  }

  // Each lent pan is back with its owner, with that one evening's wear.
  claim if (old self).has_evenings_left() {
    @loans.is_empty() and every loan in old @loans {
      (old self).owners().pan(loan.owner) is some(pan)
        and @band.pan(loan.owner) is some(back)
        and is_worn(pan, back, (old @plan).crew.has(loan.borrower))
        and @band.pan(loan.borrower) is none
    }
  }

  // Nobody gains or loses a pan by an evening.
  claim every id, player in (old self).owners().players {
    @band.pan(id)?.number == player.pan?.number
  }

  // The tune and the earlier evenings stay as they were, and tomorrow's plan is blank.
  claim @seed == old @seed and @year == old @year and @verdicts == old @verdicts
  claim @diary[..old @diary.size] == old @diary
  claim if (old self).has_evenings_left() {
    @plan.crew.is_empty()
      and @plan.pairings.is_empty()
      and @set_aside.is_empty()
      and @dropped.value == Dropped {}
  }

  if not @has_evenings_left() { return }
  evening = Evening(@season_seed(), @diary.size, @band, @plan)
  @cash += @tonights_fee()
  @plan = Plan()
  @set_aside = []
  @dropped = Flat(Dropped {})
  @band = exchanged(evening.band_after(), @loans)
  @loans = []
  @diary.push(evening)
}

pub fn Game.compete(edit self) {
  claim identical(self, Game { ..old self, verdicts: @verdicts })
  claim @verdicts[..old @verdicts.size] == old @verdicts
  claim if (old self).has_evenings_left() or (old self).is_judged() {
    identical(self, old self)
  } else {
    @verdict() is some(verdict) and verdict.card == judge(@tune(), @on_stage())
  }

  // The mark comes from a count of those strokes, and from nothing else.
  claim if @verdicts.size > old @verdicts.size {
    @verdicts.last()?.card == mark(tally(@tune(), @on_stage()))
  }

  // The band is placed behind just those of this year's rivals who scored more.
  claim if @verdicts.size > old @verdicts.size and @verdicts.last() is some(verdict) {
    verdict.placing == 1 + @rivals().count(rival => rival.score > verdict.card.total())
  }

  if @has_evenings_left() or @is_judged() { return }
  card = judge(@tune(), @on_stage())
  placing = panorama.placing_of(card.total(), @rivals())
  @verdicts.push(Verdict {
    title: @tune().title,
    players: @band.players.count(player => player.can_perform()),
    card,
    placing,
  })
}

// The prize is paid, the old tune is put away, and the pans have sat through a rainy season.
pub fn Game.begin_next_year(edit self) {
  claim if (old self).verdict() is some(verdict) {
    @cash == old @cash + panorama.prize_for(verdict.placing) and @year == old @year + 1
  } else {
    identical(self, old self)
  }

  claim @verdicts == old @verdicts

  // Everyone still has their pan, and its chrome.
  claim every id, player in old @band.players {
    @band.players[id].pan?.voice == player.pan?.voice
      and @band.players[id].pan?.is_chromed == player.pan?.is_chromed
  }

  // Nobody begins a year knowing any of its tune.
  claim if @year != old @year {
    every player in @band.players {
      every phrase: Phrase { player.memory(phrase).beats.is_empty() }
    }
  }

  verdict = @verdict() else return
  self = Game {
    seed: @seed,
    year: @year + 1,
    cash: @cash + panorama.prize_for(verdict.placing),
    band: @band.after_rainy_season(),
    hopefuls: shop.hopefuls_for(@band, @season_seed()),
    plan: Plan(),
    verdicts: @verdicts,
    set_aside: [],
    loans: [],
  }
}
