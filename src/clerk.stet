// Decides what to do about each piece of news, without touching the outside world.
import printf
import ./ledger { Entry, Ledger, Refusal, Settlement }
import ./payouts { Payout, Terms }
import ./records { Name, Record }

pub type News =
  | record(line: Int, Record)
  | bad_line(line: Int, why: Text)
  | round  // It's time to spread the gifts that have arrived, and to pay what's due.
  | first_try_failed(project: Name)
  | settled(Settlement)
  | input_ended

// What has been decided and not yet done. The entries have to be saved before the rest is acted on.
pub data Batch {
  entries: List<Entry> = [],
  answers: Text = "",
  payouts: List<Payout> = [],
  settled: List<Settlement> = [],
}

// `untried` has the projects whose payouts are under way, and still on this run's first try or in
// line for it.
pub type Clerk {
  pub readonly books: Ledger,
  pub readonly refused_lines: Int = 0,
  pub readonly under_way: Int,
  has_input_ended: Bool = false,
  untried: Set<Name>,
  pub readonly terms: Terms,
  batch: Batch,
}
  // Every payout is opened on the terms that the clerk was given.
  claim every method { @terms == old @terms }
  claim every entry in @batch.entries {
    if entry is :open(opening) { opening.terms == @terms }
  }

// The first batch has the payouts that an earlier run left under way.
pub fn Clerk.new(take books: Ledger, terms: Terms) -> Clerk {
  claim result.terms == terms

  var payouts = List<Payout>()
  for _, account in books.accounts {
    if account.sending is some(payout) { payouts.push(payout) }
  }

  untried = Set.of(payouts.map(payout => payout.project))
  Clerk { books, under_way: payouts.size, untried, terms, batch: Batch { payouts } }
}

pub fn Clerk.is_finished(self) -> Bool { @has_input_ended and @under_way == 0 }

// Every run sends payouts in the same order. So if it could stop before each had had a try, one
// that's behind enough stuck ones would never be sent.
pub fn Clerk.may_give_up(self) -> Bool { @has_input_ended and @untried.is_empty() }

// The project has details and enough to justify the fee, and yet no payout is under way.
spec fn Clerk.is_owed(self, project: Name) -> Bool {
  account = @books.accounts.get(project) else return false
  cents = account.waiting.total.units / 10_000
  account.destination is not none
    and account.sending is none
    and cents > @terms.fee.units
    and @terms.fee.units * 100_00 <= cents * @terms.max_fee_percent.units
}

pub fn Clerk.handle(edit self, news: News, now: Moment) {
  // A round spreads every gift, and leaves nobody owed a payout, whatever state the others are in.
  claim if news is :round | :input_ended {
    @books.arrived.is_empty() and every project: Name { not @is_owed(project) }
  }

  match news {
    :record(line, record) => @take_record(line, record)
    :bad_line(line, why) => @refuse(line, why)
    :round => @run_round(now)
    :first_try_failed(project) => _ = @untried.swap_remove(project)
    :settled(settlement) => @settle(settlement, now)
    :input_ended => {
      @has_input_ended = true
      @run_round(now)
    }
  }
}

pub fn Clerk.take_batch(edit self) -> Batch { replace(edit @batch, Batch {}) }

fn Clerk.take_record(edit self, line: Int, record: Record) {
  @enter(:record(record)) catch refusal {
    if refusal is :repeated { return @batch.answers.add("repeated {record.id()}\n") }
    return @refuse(line, refusal.message)
  }

  @batch.answers.add("recorded {record.id()}\n")
}

fn Clerk.refuse(edit self, line: Int, why: Str) {
  @refused_lines += 1
  @batch.answers.add("refused line {line}: {printf.replace_control_chars(why)}\n")
}

fn Clerk.run_round(edit self, now: Moment) {
  claim @books.arrived.is_empty() and every project: Name { not @is_owed(project) }

  if not @books.arrived.is_empty() { @enter_own(:spread) }
  projects = @books.accounts.keys()
  for at, project in projects {
    invariant every name: Name {
      if @is_owed(name) { projects[at..].has(name) }
    }

    @pay_if_due(project, now)
  }
}

fn Clerk.pay_if_due(edit self, project: Name, now: Moment) {
  claim identical(@books.arrived, old @books.arrived)
  claim every name: Name {
    @is_owed(name) == (name != project and (old self).is_owed(name))
  }

  // What goes to be sent is the payout that the books have.
  claim if (old self).is_owed(project) {
    @books.accounts.get(project)?.sending is some(payout)
      and identical(@batch.payouts, old @batch.payouts + [payout])
  } else {
    identical(self, old self)
  }

  @enter_own(:open(@books.opening(project, @terms, now) else return))
  @batch.payouts.push(@books.accounts[project].sending else panic("it has just been opened"))
  @under_way += 1
  @untried.add(project)
}

fn Clerk.settle(edit self, settlement: Settlement, now: Moment) {
  @enter_own(:settle(settlement))
  @under_way -= 1
  _ = @untried.swap_remove(settlement.project)
  @batch.settled.push(settlement)
  @pay_if_due(settlement.project, now)  // It may have missed rounds while this one was under way.
}

fn Clerk.enter_own(edit self, take entry: Entry) {
  proved require if entry is :open(opening) { opening.terms == @terms }

  @enter(entry) catch refusal {
    panic("the clerk's own entry was refused: {refusal.message}")
  }
}

// Every change to the books goes through here, so that the journal gets it too.
fn Clerk.enter(edit self, take entry: Entry) fails Refusal {
  proved require if entry is :open(opening) { opening.terms == @terms }

  @books.apply(entry)
  @batch.entries.push(entry)
}
