// The moves that change the band or who holds its pans: deals, swaps and loans.
part of game

// Gives out the owners' pans for tonight. A loan ends once its borrower has a pan of their own.
fn Game.share_out(edit self, owners: Band, loans: [Loan]) {
  proved require knows_the_same(@band, owners) and are_apart(loans, owners)
  proved require every player in owners.players {
    player.seasons < @year and not @hopefuls.has(player.person)
  }

  proved require every loan in loans { @has_evenings_left() and owners.has_pan(loan.owner) }
  claim @owners() == owners and @loans == loans.filter(loan => not owners.has_pan(loan.borrower))
  claim keeps_the_season(old self, self) and funds(self) == funds(old self)

  // A borrower has the owner's pan, and whoever is in no loan has their own.
  claim every loan in @loans { @band.pan(loan.borrower) == owners.pan(loan.owner) }
  claim every id: Int {
    @loans.any(loan => loan.involves(id)) or @band.pan(id) == owners.pan(id)
  }

  standing = loans.filter(loan => not owners.has_pan(loan.borrower))
  @regroup(exchanged(owners, standing), standing, @is_gig_booked())
}

// The band stays just as it was judged until the next year begins, so it can be heard again.
pub fn Game.price(self, deal: Deal) -> Int? {
  if @is_judged() or (deal is :sell_pan(id) and @is_lending(id)) { return none }
  shop.price(@owners(), @hopefuls, deal)
}

pub fn Game.can_afford(self, deal: Deal) -> Bool { @price(deal) is some(price) and price <= @cash }

// Whether the band has got what it paid for, or given up what it sold.
spec fn is_delivered(deal: Deal, band: Band) -> Bool {
  match deal {
    :buy_pan(id, voice) => band.pan(id) is some(pan) and pan.voice == voice and pan.drift == 0
    :sell_pan(id) => band.pan(id) is none
    :tune_pan(id) => band.pan(id)?.drift == 0
    :chrome_pan(id) => band.pan(id)?.is_chromed == true
    :recruit(person) => band.players.last()?.person == person
  }
}

pub fn Game.make_deal(edit self, deal: Deal) {
  claim keeps_the_season(old self, self)
  claim if (old self).is_judged() { identical(self, old self) }
  claim if (old self).price(deal) is some(price) and price <= old @cash {
    funds(self) == funds(old self) - price and is_delivered(deal, @owners())
  } else {
    identical(self, old self)
  }

  claim keeps_the_loans(old self, self)

  price = @price(deal) else return
  if price > @cash { return }
  var owners = @owners()
  shop.carry_out(edit owners, deal)
  @hopefuls.retain(person => deal != :recruit(person))

  // The deal is settled first, since places that come back are paid for out of what it leaves.
  @cash -= price
  @share_out(owners, copy @loans)
}

pub fn Game.can_swap(self, one: Int, other: Int) -> Bool {
  not @is_judged() and [one, other].all(id => @band.has_player(id) and not @is_lending(id))
}

pub fn Game.swap_pans(edit self, one: Int, other: Int) {
  claim keeps_the_season(old self, self) and funds(self) == funds(old self)
  claim if (old self).is_judged() { identical(self, old self) }
  claim keeps_the_loans(old self, self)

  if not @can_swap(one, other) { return }
  var owners = @owners()
  owners.swap_pans(one, other)

  // The swap leaves each lent pan with its owner, so every borrower has that or one of their own.
  prove every loan in @loans { owners.pan(loan.owner) == @owners().pan(loan.owner) }
  @share_out(owners, copy @loans)
  prove every loan in old @loans { @band.has_pan(loan.borrower) } by {
    share_nobody(old @loans, old @band, loan)
  }
}

pub fn Game.can_lend(self, loan: Loan) -> Bool {
  @has_evenings_left()
    and @band.has_pan(loan.owner)
    and @band.has_player(loan.borrower)
    and not @band.has_pan(loan.borrower)
    and not @loans.any(other => other.involves(loan.owner) or other.involves(loan.borrower))
}

pub fn Game.lend(edit self, loan: Loan) {
  claim keeps_the_season(old self, self) and costs_nothing(old self, self)

  // A pan can be lent by its owner, once, to someone who has none of their own or anyone else's.
  spec owners = (old self).owners()
  claim if (old self).has_evenings_left()
      and owners.has_pan(loan.owner)
      and owners.has_player(loan.borrower)
      and not owners.has_pan(loan.borrower)
      and (old @loans).all(other => other.owner != loan.owner and other.borrower != loan.borrower) {
    @loans == old @loans + [loan] and @band.pan(loan.borrower) == owners.pan(loan.owner)
  } else {
    identical(self, old self)
  }

  if @can_lend(loan) { @share_out(@owners(), @loans + [loan]) }
}

pub fn Game.take_back(edit self, owner: Int) {
  claim keeps_the_season(old self, self) and costs_nothing(old self, self)
  claim every loan: Loan {
    @loans.has(loan) == ((old @loans).has(loan) and loan.owner != owner)
  }

  // The owner has the pan again, and the borrower is in no pairing that's planned or set aside.
  claim every loan in old @loans {
    if loan.owner == owner {
      @band.pan(owner) == (old @band).pan(loan.borrower)
        and every pairing in @plan.pairings + @set_aside { not pairing.involves(loan.borrower) }
    }
  }

  if not @is_lending(owner) { return }
  @share_out(@owners(), @loans.filter(loan => loan.owner != owner))

  // Neither of them was in another loan, and only someone who has a pan can be in a pairing.
  prove every loan in old @loans {
    if loan.owner == owner {
      @band.pan(owner) == (old @band).pan(loan.borrower) and not @band.has_pan(loan.borrower)
    }
  } by {
    share_nobody(old @loans, old @band, loan)
  }
}
