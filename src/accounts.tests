const terms = Terms { fee: 0.25, max_fee_percent: 2 }

fn Account.give(edit self, donor: Str, amount: Money) {
  var gift = Funds.new()
  gift.add(:donor(donor), amount)
  @credit(gift)
}

// An account that's sending Ann's gift to "bank-1".
fn paying(amount: Money) -> Account {
  var account = Account.new()
  account.give("Ann", amount)
  account.set_destination("bank-1")
  account.open_payout("curl", terms, Moment.epoch())
  account
}

test "money waits until there's somewhere to send it" {
  var account = Account.new()
  account.give("Ann", 20)
  expect account.due(terms) is none
  account.set_destination("bank-1")
  expect account.due(terms) == 19.75
}

test "money that arrives during a payout waits for the next one" {
  var account = paying(20.004)
  account.give("Bo", 30.006)
  expect account.due(terms) is none and account.sending?.amount == 19.75

  account.settle(:paid("ref"))
  expect account.waiting.from(:carried_over) == 0.004 and account.waiting.from(:donor("Ann")) == 0
  account.open_payout("curl", terms, Moment.epoch())
  expect account.sending is some(payout) and payout.number == 2 and payout.amount == 29.76
}

test "a refused payout waits for new details, with its sources and its fee" {
  var account = paying(20.004)
  account.settle(:refused("account closed"))
  expect account.waiting.from(:donor("Ann")) == 20.004 and account.due(terms) is none
}

test "details that came during a payout don't redirect it, and outlast its refusal" {
  var account = paying(20)
  account.set_destination("bank-2")
  expect account.sending?.destination == "bank-1"
  account.settle(:refused("account closed"))
  expect account.destination == "bank-2" and account.due(terms) == 19.75
}
