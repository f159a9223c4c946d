// Pans that are lent for one evening.
import ./band { Band, Player }

pub data Loan { owner: Int, borrower: Int }

pub fn Loan.involves(self, id: Int) -> Bool { @owner == id or @borrower == id }

// Whether these are all between players of this band, and nobody is in two of them.
pub fn are_apart(loans: [Loan], band: Band) -> Bool {
  loans.all(loan => band.has_player(loan.owner) and band.has_player(loan.borrower))
    and every later in 0..loans.size {
      every earlier in 0..later {
        not loans[earlier].involves(loans[later].owner)
          and not loans[earlier].involves(loans[later].borrower)
      }
    }
}

// Each owner and borrower swap what they hold. That lends the pans out, or else brings them back.
pub fn exchanged(band: Band, loans: [Loan]) -> Band {
  proved require are_apart(loans, band)
  claim result.players.size == band.players.size and result.pans_made == band.pans_made
  claim every id, player in band.players {
    identical(result.players[id], Player { ..player, pan: result.players[id].pan })
      and (result.players[id].pan == player.pan or loans.any(loan => loan.involves(id)))
  }

  claim every loan in loans {
    result.pan(loan.owner) == band.pan(loan.borrower)
      and result.pan(loan.borrower) == band.pan(loan.owner)
  }

  var after = copy band
  for loan in loans { after.swap_pans(loan.owner, loan.borrower) }

  after
}

// Whoever is in one loan is in no other.
pub proof fn share_nobody(loans: [Loan], band: Band, loan: Loan) {
  require are_apart(loans, band) and loans.has(loan)
  claim every other in loans {
    other == loan or (not other.involves(loan.owner) and not other.involves(loan.borrower))
  }
}
