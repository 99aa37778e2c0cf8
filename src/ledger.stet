// The books in memory. They change only by entries, which the journal saves and replays.
import bytes { Bytes }
import json { Json }
import ./accounts { Account }
import ./funds { Funds }
import ./money { Amount, Cash }
import ./payouts { Outcome, Terms }
import ./records { Gift, Name, Record, Words }
import ./splits { Split }
import ./spreading { Splits, given }

pub type Entry = record(Record) | spread | open(Opening) | settle(Settlement)
pub Entry is Json { is_saved = true }

// The amount follows from the earlier entries. It's saved so that a replay that came to another
// amount would be refused.
pub data Opening { project: Name, amount: Cash, terms: Terms, at: Moment }
pub data Settlement { project: Name, number: Int, outcome: Outcome }

pub table Refusal | message: Str {
  repeated        | "it's already recorded"
  id_taken        | "a different record already has its id"
  books_full      | "the books can't hold more than 9 trillion in all"
  not_due         | "that payout isn't due"
  not_under_way   | "that payout isn't under way"
}

// `arrived` has the gifts that haven't been spread yet.
pub type Ledger {
  pub readonly received: Amount = 0,
  pub readonly records: Map<Name, Record> = Map(),
  pub readonly arrived: List<Gift> = [],
  pub readonly splits: Splits = Map(),
  pub readonly accounts: Map<Name, Account> = Map(),
}
  // Each id's gift is counted once, and every cent of it is unspread or in an account.
  claim @received.units == @records.values().sum(record => cents_given(record))
  claim @received.units * 10_000 == given(@arrived) + credited(@accounts)

  // The percentages never change under a gift that's still to be spread.
  claim every method { identical(@splits, old @splits) or @arrived.is_empty() }

  // No record is forgotten or changed, so an id that's been used stays used.
  claim every method {
    every id, record in old @records { identical(@records.get(id), record) }
  }

  // No account is dropped or started again, which would give a new payout an old one's key.
  claim every method {
    every project, was in old @accounts {
      @accounts.get(project) is some(now) and accounts.keeps_payouts(was, now)
    }
  }

pub Ledger is Bytes

spec fn cents_given(record: Record) -> Int {
  if record is :gift(gift) { gift.amount.units } else { 0 }
}

spec fn credited(accounts: Map<Name, Account>) -> Int {
  accounts.values().sum(account => account.credited.units)
}

// Each project has been credited with its amount in `credits`, and with nothing else.
spec fn is_credited(
  was: Map<Name, Account>,
  now: Map<Name, Account>,
  credits: Map<Name, Funds>,
) -> Bool {
  every project: Name {
    credited_to(now, project)
      == credited_to(was, project) + (credits.get(project)?.total.units else 0)
  }
}

spec fn credited_to(accounts: Map<Name, Account>, project: Name) -> Int {
  accounts.get(project)?.credited.units else 0
}

spec fn changes_only(project: Name, was: Map<Name, Account>, now: Map<Name, Account>) -> Bool {
  every other: Name {
    other == project or identical(now.get(other), was.get(other))
  }
}

spec fn destination_of(accounts: Map<Name, Account>, project: Name) -> Words? {
  accounts.get(project)?.destination
}

spec fn destination_after(entry: Entry, was: Map<Name, Account>, project: Name) -> Words? {
  earlier = destination_of(was, project)
  tried = was.get(project)?.sending?.destination
  match entry {
    :record(:details(details)) if details.project == project => details.destination
    :settle(settlement) if settlement.project == project => {
      if settlement.outcome is :refused(_) and tried == earlier { none } else { earlier }
    }
    else => earlier
  }
}

pub fn Ledger.new() -> Ledger { Ledger {} }

pub fn Ledger.apply(edit self, entry: Entry) fails Refusal {
  claim if fails { identical(self, old self) }

  // A record is refused only if its id is in use or the books are full.
  claim if entry is :record(record) {
    fails
      == ((old @records).has(record.id())
        or old @received.units + cents_given(record) > 900_000_000_000_000)
  }

  // A gift waits as it was given, until it's spread by the percentages that it found.
  claim if succeeds {
    match entry {
      :record(:gift(gift)) =>
        identical(@arrived, old @arrived + [gift]) and is_credited(old @accounts, @accounts, Map())
      :record(:choice(_)) | :spread => @arrived.is_empty()
        and is_credited(old @accounts, @accounts, spreading.spread(old @arrived, old @splits))
      else => identical(@arrived, old @arrived) and is_credited(old @accounts, @accounts, Map())
    }
  }

  // A project's percentages are those of its latest choice.
  claim if succeeds {
    every project: Name {
      if entry is :record(:choice(choice)) and choice.project == project {
        identical(@splits.get(project), Split.of(choice.passes))
      } else {
        identical(@splits.get(project), (old @splits).get(project))
      }
    }
  }

  // A project's destination is the one in its latest details, until a payout there is refused.
  claim if succeeds {
    every project: Name {
      destination_of(@accounts, project) == destination_after(entry, old @accounts, project)
    }
  }

  // Opening or settling a payout touches no other project.
  claim if entry is :open(opening) { changes_only(opening.project, old @accounts, @accounts) }
  claim if entry is :settle(settlement) {
    changes_only(settlement.project, old @accounts, @accounts)
  }

  // A payout is opened only if the project has a destination. It goes there, with all of the
  // project's waiting money, on the entry's terms.
  claim if succeeds and entry is :open(opening) {
    @accounts.get(opening.project)?.sending is some(payout)
      and payout.destination == destination_of(old @accounts, opening.project)
      and payout.project == opening.project
      and payout.terms == opening.terms
      and identical(payout.funds, (old @accounts)[opening.project].waiting)
  }

  match entry {
    :record(record) => @record(record)
    :spread => @spread()
    :open(opening) => @open(opening)
    :settle(settlement) => @settle(settlement)
  }
}

fn Ledger.record(edit self, record: Record) fails Refusal {
  claim if fails { identical(self, old self) }
  claim if (old @records).has(record.id()) { fails }
  claim if succeeds { @records.get(record.id()) == record }
  claim if succeeds {
    every project: Name {
      destination_of(@accounts, project)
        == destination_after(:record(record), old @accounts, project)
    }
  }

  // When a choice is recorded, the gifts before it are spread by the percentages that they found.
  claim if succeeds and record is :choice(_) {
    @arrived.is_empty()
      and is_credited(old @accounts, @accounts, spreading.spread(old @arrived, old @splits))
  }

  if @records.get(record.id()) is some(earlier) {
    fail if earlier == record { Refusal.repeated } else { Refusal.id_taken }
  }

  match record {
    :gift(gift) => {
      @received = Amount.of(@received + gift.amount) else fail Refusal.books_full
      @arrived.push(gift)
    }
    :choice(choice) => {
      @spread()  // The gifts that came first follow the old percentages.
      if Split.of(choice.passes) is some(split) {
        @splits[choice.project] = split
      } else {
        _ = @splits.swap_remove(choice.project)
      }
    }
    :details(details) =>
      @accounts.get_or_insert_by(details.project, Account.new).set_destination(details.destination)
  }

  @records[record.id()] = record
}

fn Ledger.spread(edit self) {
  claim @arrived.is_empty()
  claim is_credited(old @accounts, @accounts, spreading.spread(old @arrived, old @splits))
  claim identical(self, Ledger { ..old self, arrived: @arrived, accounts: @accounts })
  claim every project: Name {
    destination_of(@accounts, project) == destination_of(old @accounts, project)
  }

  credits = spreading.spread(@arrived, @splits)
  for project, funds in credits {
    invariant credited(@accounts) + _rest.entry_list().sum(each => each.value.total.units)
      == credited(old @accounts) + given(@arrived)
    invariant every name: Name {
      credited_to(@accounts, name)
        == credited_to(old @accounts, name)
          + (if _rest.has(name) { 0 } else { credits.get(name)?.total.units else 0 })
    }

    @accounts.get_or_insert_by(project, Account.new).credit(funds)
  }

  @arrived.clear()
}

fn Ledger.open(edit self, opening: Opening) fails Refusal {
  claim if fails { identical(self, old self) }
  claim changes_only(opening.project, old @accounts, @accounts)

  edit account = @accounts.get(opening.project) else fail Refusal.not_due
  if account.due(opening.terms) != opening.amount { fail Refusal.not_due }
  account.open_payout(opening.project, opening.terms, opening.at)
}

fn Ledger.settle(edit self, settlement: Settlement) fails Refusal {
  claim if fails { identical(self, old self) }
  claim changes_only(settlement.project, old @accounts, @accounts)

  edit account = @accounts.get(settlement.project) else fail Refusal.not_under_way
  if account.sending?.number != settlement.number { fail Refusal.not_under_way }
  account.settle(settlement.outcome)
}

// The payout that this project is due now, if there is one. It depends on no other project.
pub fn Ledger.opening(self, project: Name, terms: Terms, now: Moment) -> Opening? {
  amount = try (try @accounts.get(project)).due(terms)
  Opening { project, amount, terms, at: now }
}
