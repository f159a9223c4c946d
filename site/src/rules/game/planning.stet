// The moves that plan tonight: lessons, places and the gig.
part of game

pub fn Game.can_pay_for(self, pairing: Pairing) -> Bool { pairing.price() <= @cash }

// Whether tonight's plan has room for this pairing, and the tin has its price.
pub fn Game.allows(self, pairing: Pairing) -> Bool {
  @plan.allows(@band, pairing) and @can_pay_for(pairing)
}

pub fn Game.add_pairing(edit self, pairing: Pairing) {
  claim changes_only_the_plan(old self, self) and @plan.crew == old @plan.crew
  claim every other: Pairing {
    other == pairing or is_kept(other, self) == is_kept(other, old self)
  }

  claim @plan.pairings
    == if (old self).has_evenings_left()
        and @tune().phrases.has(pairing.phrase)
        and (old self).allows(pairing) {
          old @plan.pairings + [pairing]
        } else {
          old @plan.pairings
        }

  if not @has_evenings_left() or not @tune().phrases.has(pairing.phrase) or not @allows(pairing) {
    return
  }

  @cash -= pairing.price()
  @plan.add(@band, pairing)
  @set_aside = @set_aside.filter(waiting => not @plan.pairings.has(waiting))
}

// A new plan from whichever of these can be had, and what it leaves in the tin. Every place in the
// old plan is refunded first, so one that goes returns its price, and one that stays costs no more.
fn Game.replanned(self, band: Band, crew: [Int], wanted: [Pairing]) -> (Plan, Int) {
  refunded = @cash + @plan.cost()
  plan = rebuilt(band, crew, wanted, budget: refunded)
  (plan, refunded - plan.cost())
}

pub fn Game.cancel_pairing(edit self, pupil: Int) {
  claim changes_only_the_plan(old self, self) and @plan.crew == old @plan.crew
  claim @set_aside == old @set_aside
  claim every pairing in old @plan.pairings {
    if pairing.pupil == pupil { not is_kept(pairing, self) }
  }

  others = @plan.pairings.filter(pairing => pairing.pupil != pupil)
  (@plan, @cash) = @replanned(@band, @plan.crew, others)
}

// Whom tonight's gig would take from this band, which is nobody if there's no gig or too few.
fn Game.crew_from(self, band: Band) -> List<Int> {
  if @tonights_gig() is some(gig) { gig.crew(band) } else { [] }
}

// Once the gig is off, what it set aside asks to come back, after whatever was planned meanwhile.
fn Game.wanted_with(self, crew: [Int]) -> List<Pairing> {
  if crew.is_empty() { @plan.pairings + @set_aside } else { @plan.pairings }
}

// What this new plan leaves out only because of its gig, earliest first.
fn Game.set_aside_by(self, plan: Plan, band: Band) -> List<Pairing> {
  (@set_aside + @plan.pairings).filter(
    pairing => not plan.crew.is_empty() and pairing.fits(band) and not plan.pairings.has(pairing)
  )
}

// Adds the pupils of whatever was set aside, and is now neither planned nor waiting. The earlier
// names are forgotten when the gig is ticked again.
fn Game.dropped_by(self, plan: Plan, waiting: [Pairing]) -> Dropped {
  is_newly_booked = not plan.crew.is_empty() and not @is_gig_booked()
  var dropped = if is_newly_booked { Dropped {} } else { @dropped.value }
  dropped.add(
    @set_aside.filter(pairing => not plan.pairings.has(pairing) and not waiting.has(pairing))
  )
  dropped
}

// A change to the band can change who the gig wants, and which pairings are still possible.
fn Game.regroup(edit self, take band: Band, take loans: List<Loan>, goes_to_gig: Bool) {
  proved require knows_the_same(@band, band)
  proved require every player in band.players {
    player.seasons < @year and not @hopefuls.has(player.person)
  }

  proved require are_apart(loans, band) and every loan in loans {
    @has_evenings_left() and band.has_pan(loan.borrower) and not band.has_pan(loan.owner)
  }

  claim keeps_the_pairings(old self, self) and funds(self) == funds(old self)

  crew: List<Int> = if goes_to_gig { @crew_from(band) } else { [] }
  (plan, cash) = @replanned(band, crew, @wanted_with(crew))
  waiting = @set_aside_by(plan, band)
  @dropped = Flat(@dropped_by(plan, waiting))
  (@band, @loans, @plan, @cash, @set_aside) = (band, loans, plan, cash, waiting)
}

pub fn Game.set_gig_booked(edit self, is_booked: Bool) {
  claim changes_only_the_plan(old self, self) and keeps_the_pairings(old self, self)
  claim @plan.crew == if is_booked and @tonights_gig() is some(gig) { gig.crew(@band) } else { [] }

  @regroup(copy @band, copy @loans, is_booked)
}
