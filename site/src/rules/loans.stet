// Pans that are lent for one evening.
import ./band { Band, Player }

pub data Loan { owner: Int, borrower: Int }

pub fn Loan.involves(self, id: Int) -> Bool { @owner == id or @borrower == id }

// Whether these are all between players of this band, and nobody is in two of them.
pub fn are_apart(loans: [Loan], band: Band) -> Bool {
  loans.all(loan => band.has_player(loan.owner) and band.has_player(loan.borrower))
    and every later in 0..loans.size {
      every earlier in 0..later {
        not loans[earlier].involves(loans[later].owner)
          and not loans[earlier].involves(loans[later].borrower)
      }
    }
}

// Each owner and borrower swap what they hold. That lends the pans out, or else brings them back.
pub fn exchanged(band: Band, loans: [Loan]) -> Band {
  var after = copy band
  for loan in loans { after.swap_pans(loan.owner, loan.borrower) }

  after
}
