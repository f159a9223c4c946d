// Rules that take more than one move to state. Nothing here runs.
part of game

// Ticking a gig and unticking it leaves the same lessons, places and tin.
pub fn trying_a_gig_costs_nothing(before: Game) -> ProofOnly<Bool> {
  require not before.is_gig_booked()
  claim result

  var after = copy before
  after.set_gig_booked(true)
  prove every pairing in before.plan.pairings { is_kept(pairing, after) } by {
    // If there's no gig to be had, the plan has been rebuilt with room for all that it had.
    if not after.is_gig_booked() and not after.plan.pairings.has(pairing) {
      leaves_room(before.band, before.plan, after.plan, pairing)
    }
  }

  after.set_gig_booked(false)
  prove every pairing in after.plan.pairings { before.plan.pairings.has(pairing) }
  prove every pairing in before.plan.pairings {
    after.plan.pairings.has(pairing) or not after.allows(pairing)
  }

  prove every pairing in before.plan.pairings { after.plan.pairings.has(pairing) } by {
    if not after.plan.pairings.has(pairing) {
      leaves_room(before.band, before.plan, after.plan, pairing)
    }
  }

  proof costs_no_more(before.plan, after.plan)
  proof costs_no_more(after.plan, before.plan)
  proof_only(
    after.cash == before.cash and every pairing: Pairing {
      after.plan.pairings.has(pairing) == before.plan.pairings.has(pairing)
    }
  )
}
