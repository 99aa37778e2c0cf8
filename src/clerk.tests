// Compares the clerk with a plain model of the rules in NOTES.md, which counts in whole cents.
import json
import ./money { Cash }
import ./payouts { Outcome }
import ./samples { gift_to, shares_of }

const terms = Terms { fee: 0.25, max_fee_percent: 2 }

type Project = a | b
type Bank = first | second
type Dollars = Int where 1 <= it <= 30

// Only `a` passes money on, and only to `b`, so every amount is whole cents.
type Step =
  | give(Project, Dollars)
  | pass_half(Bool)
  | details(Project, Bank?)
  | round
  | fail_try(Project)
  | answer(Project, is_paid: Bool)
  | restart

data Order { project: Text, number: Int, destination: Text, cents: Int }

data ModelAccount {
  unspread: Int = 0,
  balance: Int = 0,
  bank: Text? = none,
  opened: Int = 0,
  under_way: Order? = none,
  is_tried: Bool = false,
}

data Model {
  accounts: [ModelAccount; 2] = [ModelAccount {}, ModelAccount {}],
  passes_half: Bool = false,
  to_send: List<Order> = [],
}

fn Model.spread(edit self) {
  for edit account in @accounts { account.balance += replace(edit account.unspread, 0) }
}

fn Model.pay(edit self, project: Project) {
  edit account = @accounts[Int(project)]
  destination = account.bank else return
  if account.under_way is not none or account.balance < 12_50 { return }
  account.opened += 1
  order = Order {
    project: project.name,
    number: account.opened,
    destination,
    cents: account.balance - 25,
  }

  account.under_way = order
  account.is_tried = false
  account.balance = 0
  @to_send.push(order)
}

fn Model.take_step(edit self, step: Step) {
  match step {
    :give(project, dollars) => {
      passed = if project is :a and @passes_half { dollars * 50 } else { 0 }
      @accounts[Int(project)].unspread += dollars * 100 - passed
      @accounts[Int(Project.b)].unspread += passed
    }
    :pass_half(passes_half) => {
      @spread()
      @passes_half = passes_half
    }
    :details(project, bank) => @accounts[Int(project)].bank = bank.map(each => "{each.name}")
    :round => {
      @spread()
      for project in Project.all { @pay(project) }
    }
    :fail_try(project) => @accounts[Int(project)].is_tried = true
    :answer(project, is_paid) => {
      edit account = @accounts[Int(project)]
      order = account.under_way.take() else return
      if not is_paid {
        account.balance += order.cents + 25
        if account.bank == order.destination { account.bank = none }
      }

      @pay(project)
    }
    :restart => for edit account in @accounts {
      account.is_tried = false
      if account.under_way is some(order) { @to_send.push(order) }
    }
  }
}

// What the worker's other tasks would tell the clerk at this step.
fn news_for(step: Step, id: Text, model: Model) -> News? {
  match step {
    :give(project, dollars) => :record(1, :gift(gift_to(project.name, Cash(dollars), id: id)))
    :pass_half(passes_half) => {
      passes = if passes_half { shares_of([("b", 50)]) } else { shares_of([]) }
      :record(1, :choice(records.Choice { id, project: "a", passes }))
    }
    :details(project, bank) => {
      var details = records.Details { id, project: project.name, destination: none }
      if bank is some(named) { details.destination = named.name }
      :record(1, :details(details))
    }
    :round => :round
    :fail_try(project) => :first_try_failed(project.name)
    :answer(project, is_paid) => {
      order = try model.accounts[Int(project)].under_way
      outcome: Outcome = if is_paid { :paid("ref") } else { :refused("closed") }
      :settled(Settlement { project: project.name, number: order.number, outcome })
    }
    :restart => none
  }
}

fn order_of(payout: Payout) -> Order {
  Order {
    project: payout.project,
    number: payout.number,
    destination: payout.destination,
    cents: payout.amount.units,
  }
}

test "the clerk sends what the model does, and its entries rebuild its books" (steps: List<Step>) {
  // Both start with a payout under way, which random steps would take long to reach.
  start: List<Step> = [
    :details(:a, :first),
    :details(:b, :first),
    :give(:a, 20),
    :give(:b, 20),
    :round,
  ]
  var desk = Clerk(Ledger(), terms), saved = Ledger(), model = Model {}
  for n, step in start + steps {
    if step is :restart { desk = Clerk(saved, terms) }
    if news_for(step, "{n}", model) is some(news) { desk.handle(news, Moment.epoch()) }
    model.take_step(step)

    batch = desk.take_batch()
    for entry in json.decode_saved<List<Entry>>(json.encode(batch.entries)) { saved.apply(entry) }
    expect saved == desk.books

    sent = batch.payouts.map(payout => order_of(payout))
    expect sent == replace(edit model.to_send, [])
    expect desk.under_way == model.accounts.count(account => account.under_way is not none)
    for project in Project.all {
      account = model.accounts[Int(project)]
      expect desk.untried.has(project.name)
        == (account.under_way is not none and not account.is_tried)
      expect (saved.accounts.get(project.name)?.waiting.total.units else 0)
        == account.balance * 10_000
    }
  }
}
