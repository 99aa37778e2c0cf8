// Where the money is.
import ./accounts { Account }
import ./ledger { Ledger }
import ./money { Money }
import ./spreading

// `being_paid` includes the fees of the payouts that are under way.
pub data Totals { paid: Money = 0, being_paid: Money = 0, waiting: Money = 0, fees: Money = 0 }

spec fn Totals.units(self) -> Int {
  @paid.units + @being_paid.units + @waiting.units + @fees.units
}

pub fn of_account(account: Account) -> Totals {
  claim result.units() == account.credited.units
  claim result.paid >= 0 and result.being_paid >= 0 and result.waiting >= 0 and result.fees >= 0

  var sums = Totals { waiting: account.waiting.total }
  for at, settled in account.history {
    invariant sums.paid.units + sums.fees.units
      == account.history[..at].sum(each => accounts.spent(each))

    if settled.outcome is :paid(_) {
      sums.paid += money.from_cash(settled.payout.amount)
      sums.fees += money.from_cash(settled.payout.terms.fee)
    }
  }

  if account.sending is some(payout) {
    sums.being_paid = payout.funds.total - payout.leftover()
    sums.waiting += payout.leftover()
  }

  sums
}

pub fn of_books(books: Ledger) -> Totals {
  // Every cent received is paid, being paid, waiting or listed as a fee.
  claim result.units() == books.received.units * 10_000

  var sums = Totals { waiting: unspread(books) }
  all = books.accounts.values()
  for at, account in all {
    invariant sums.units()
      == spreading.given(books.arrived) + all[..at].sum(each => each.credited.units)

    part = of_account(account)
    sums.paid += part.paid
    sums.being_paid += part.being_paid
    sums.waiting += part.waiting
    sums.fees += part.fees
  }

  sums
}

pub fn unspread(books: Ledger) -> Money {
  claim result.units == spreading.given(books.arrived)

  books.arrived.sum(gift => money.from_cash(gift.amount))
}
