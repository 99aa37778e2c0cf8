// One project's money, from when it's credited until it's paid.
import bytes { Bytes }
import ./funds { Funds, Source }
import ./money { Cash, Money }
import ./payouts { Outcome, Payout, Terms }
import ./records { Name, Words }

pub data Settled { payout: Payout, outcome: Outcome }

// A project has one payout under way at most, so what arrives during an outage costs only one more
// fee.
pub type Account {
  pub readonly credited: Money,
  pub readonly waiting: Funds,
  pub readonly destination: Words? = none,
  pub readonly sending: Payout? = none,
  pub readonly history: List<Settled> = [],
}
  claim @credited.units
    == @waiting.total.units
      + (if @sending is some(payout) { payout.funds.total.units } else { 0 })
      + @history.sum(settled => spent(settled))

  // No two payouts have the same number.
  claim every at, settled in @history { settled.payout.number == at + 1 }
  claim if @sending is some(payout) { payout.number == @history.size + 1 }

  // Once it's opened, a payout stays as it is until it's settled, and then it stays in the history.
  claim every method { keeps_payouts(old self, self) }

pub Account is Bytes

pub spec fn spent(settled: Settled) -> Int {
  payout = settled.payout
  if settled.outcome is :paid(_) {
    (payout.amount.units + payout.terms.fee.units) * 10_000
  } else {
    0
  }
}

spec fn returned_to(source: Source, payout: Payout, outcome: Outcome) -> Int {
  if outcome is :refused(_) { return payout.funds.from(source).units }
  if source is :carried_over { payout.funds.total.units % 10_000 } else { 0 }
}

pub spec fn keeps_payouts(was: Account, now: Account) -> Bool {
  size = was.history.size
  now.history.size >= size
    and identical(now.history[..size], was.history[..])
    and if was.sending is some(payout) {
      if now.history.size > size {
        identical(now.history[size].payout, payout)
      } else {
        identical(now.sending, was.sending)
      }
    } else {
      true
    }
}

pub fn Account.new() -> Account { Account { credited: 0, waiting: Funds.new() } }

pub fn Account.credit(edit self, funds: Funds) {
  claim @credited == old @credited + funds.total
  claim every source: Source {
    @waiting.from(source).units == (old @waiting).from(source).units + funds.from(source).units
  }

  @waiting.add_all(funds)
  @credited += funds.total
}

// A payout that's under way keeps its destination, since it may have been made already.
pub fn Account.set_destination(edit self, destination: Words?) { @destination = destination }

// What a payout would send now, or none if the project has to wait.
pub fn Account.due(self, terms: Terms) -> Cash? {
  if @destination is none or @sending is not none { return none }
  terms.worthwhile_amount(@waiting.total)
}

// Sets all that's waiting aside for a payout, which has to be due.
pub fn Account.open_payout(edit self, project: Name, terms: Terms, now: Moment) {
  require @due(terms) is not none
  claim @credited == old @credited
  claim @sending is some(payout)
    and payout.destination == old @destination
    and payout.project == project
    and payout.terms == terms
    and identical(payout.funds, old @waiting)

  destination = @destination else panic("a payout that's due has a destination")
  @sending = Payout.of(project, @history.size + 1, now, destination, terms, @waiting)
  @waiting = Funds.new()
}

// A refused payout costs no fee. Its money waits again, and its destination is forgotten, so that
// the next round doesn't try the same thing.
pub fn Account.settle(edit self, outcome: Outcome) {
  require @sending is not none
  claim @credited == old @credited

  // The answer is recorded as it was given. Money that wasn't paid waits again under its sources.
  claim @sending is none and @history.last()?.outcome == outcome
  claim if old @sending is some(payout) {
    every source: Source {
      @waiting.from(source).units
        == (old @waiting).from(source).units + returned_to(source, payout, outcome)
    }
  }

  payout = @sending.take() else panic("a payout is under way")
  match outcome {
    :paid(_) => @waiting.add(:carried_over, payout.leftover())
    :refused(_) => {
      @waiting.add_all(payout.funds)
      if @destination == payout.destination { @destination = none }
    }
  }

  @history.push(Settled { payout, outcome })
}
