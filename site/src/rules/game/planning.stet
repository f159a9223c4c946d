// The moves that plan tonight: lessons, places and the gig.
part of game

pub fn Game.can_pay_for(self, pairing: Pairing) -> Bool { pairing.price() <= @cash }

// Whether tonight's plan has room for this pairing, and the tin has its price.
pub fn Game.allows(self, pairing: Pairing) -> Bool {
  @plan.allows(@band, pairing) and @can_pay_for(pairing)
}

pub fn Game.add_pairing(edit self, pairing: Pairing) {
  claim changes_only_the_plan(old self, self) and @plan.crew == old @plan.crew
  claim every other: Pairing {
    other == pairing or is_kept(other, self) == is_kept(other, old self)
  }

  claim @plan.pairings
    == if (old self).has_evenings_left()
        and @tune().phrases.has(pairing.phrase)
        and (old self).allows(pairing) {
          old @plan.pairings + [pairing]
        } else {
          old @plan.pairings
        }

  if not @has_evenings_left() or not @tune().phrases.has(pairing.phrase) or not @allows(pairing) {
    return
  }

  @cash -= pairing.price()
  @plan.add(@band, pairing)
  @set_aside = @set_aside.filter(waiting => not @plan.pairings.has(waiting))
}

pub fn Game.cancel_pairing(edit self, pupil: Int) {
  claim changes_only_the_plan(old self, self) and @plan.crew == old @plan.crew
  claim @set_aside == old @set_aside
  claim every pairing in old @plan.pairings {
    if pairing.pupil == pupil { not is_kept(pairing, self) }
  }

  budget = @cash + @plan.cost()
  @plan = rebuilt(
    @band,
    @plan.crew,
    @plan.pairings.filter(pairing => pairing.pupil != pupil),
    budget: budget,
  )
  @cash = budget - @plan.cost()
}

pub fn Game.set_gig_booked(edit self, is_booked: Bool) {
  claim changes_only_the_plan(old self, self) and keeps_the_pairings(old self, self)
  claim @plan.crew == if is_booked and @tonights_gig() is some(gig) { gig.crew(@band) } else { [] }

  @regroup(copy @band, copy @loans, is_booked)
}

// A change to the band can change who the gig wants, and which pairings are still possible.
fn Game.regroup(edit self, take band: Band, take loans: List<Loan>, goes_to_gig: Bool) {
  proved require knows_the_same(@band, band)
  proved require every player in band.players {
    player.seasons < @year and not @hopefuls.has(player.person)
  }

  proved require are_apart(loans, band) and every loan in loans {
    @has_evenings_left() and band.has_pan(loan.borrower) and not band.has_pan(loan.owner)
  }

  claim keeps_the_pairings(old self, self) and funds(self) == funds(old self)

  crew: List<Int> = if goes_to_gig and @tonights_gig() is some(gig) { gig.crew(band) } else { [] }

  // Pairings come back after those that were planned meanwhile, and under the same rules.
  returning: List<Pairing> = if crew.is_empty() { @set_aside } else { [] }
  budget = @cash + @plan.cost()
  plan = rebuilt(band, crew, @plan.pairings + returning, budget: budget)
  waiting = (@set_aside + @plan.pairings).filter(
    pairing => not crew.is_empty() and pairing.fits(band) and not plan.pairings.has(pairing)
  )
  lost = @set_aside.filter(pairing => not plan.pairings.has(pairing) and not waiting.has(pairing))
  if not crew.is_empty() and not @is_gig_booked() { @dropped = Flat(Dropped {}) }
  @dropped.value.add(lost)
  @cash = budget - plan.cost()
  @set_aside = waiting
  @plan = plan
  @band = band
  @loans = loans
}
