import ./money { Money, Percent }
import ./samples { gift_to, shares_of }

const terms = Terms { fee: 0.25, max_fee_percent: 2 }

fn Ledger.give(edit self, id: Str, project: Str, amount: Cash) {
  @apply(:record(:gift(gift_to(project, amount, id: id))))
}

fn Ledger.choose(edit self, id: Str, project: Str, passes: [(Str, Percent)]) {
  @apply(:record(:choice(records.Choice { id, project, passes: shares_of(passes) })))
}

fn Ledger.waiting(self, project: Str) -> Money { @accounts.get(project)?.waiting.total else 0 }

test "a gift follows the percentages that it found, all the way upstream" {
  var books = Ledger()
  books.choose("c1", "app", [("curl", 50)])
  books.give("g1", "app", 100)
  books.choose("c2", "curl", [("zlib", 10)])
  books.give("g2", "app", 1000)
  books.choose("c3", "app", [])
  books.give("g3", "app", 1)
  books.apply(:spread)
  expect ["app", "curl", "zlib"].map(project => books.waiting(project)) == [551, 500, 50]
}

test "a record that's sent again changes nothing" {
  var books = Ledger()
  books.choose("c1", "app", [("curl", 50), ("zlib", 1)])
  books.choose("c2", "app", [])
  books.give("g1", "app", 100)
  expect books.choose("c1", "app", [("zlib", 1), ("curl", 50)]) fails :repeated
  expect books.give("g1", "app", 100) fails :repeated
  expect books.give("g1", "app", 101) fails :id_taken
  expect books.received == 100 and books.splits.is_empty()
}

test "a gift that the books can't hold is refused" {
  var books = Ledger()
  books.give("g1", "app", money.capacity)
  expect books.give("g2", "app", 0.01) fails :books_full
}

test "a payout is opened once, for the amount that's due, and settled once" {
  var books = Ledger()
  books.give("g1", "app", 20)
  books.apply(:record(:details(records.Details { id: "d1", project: "app", destination: "bank" })))
  books.apply(:spread)

  opening = books.opening("app", terms, Moment.epoch()) else panic("it's due")
  expect books.apply(:open(Opening { ..opening, amount: 20 })) fails :not_due
  books.apply(:open(opening))
  expect books.apply(:open(opening)) fails :not_due

  paid = Settlement { project: "app", number: 1, outcome: :paid("ref") }
  expect books.apply(:settle(Settlement { ..paid, number: 2 })) fails :not_under_way
  books.apply(:settle(paid))
  expect books.apply(:settle(paid)) fails :not_under_way
}

// ## A model that spreads each gift by itself, the moment that it arrives

type Project = a | b | c
type Dollars = Int where 1 <= it <= 1000
type Step = give(Project, Dollars) | pass_half(Project, Project?) | spread

test "combining gifts doesn't change who gets them" (steps: List<Step>) {
  var books = Ledger(), supports: [Project?; 3] = [none; 3], exact = [0.0; 3]
  for n, step in steps {
    match step {
      :give(project, dollars) => {
        books.give("{n}", project.name, Cash(dollars))
        var at = project, amount = F64(dollars)
        while amount > 1e-9 and supports[Int(at)] is some(next) {
          amount /= 2.0
          exact[Int(at)] += amount
          at = next
        }

        exact[Int(at)] += amount
      }
      :pass_half(project, to) => {
        if to is some(recipient) {
          books.choose("{n}", project.name, [(recipient.name, 50)])
        } else {
          books.choose("{n}", project.name, [])
        }

        supports[Int(project)] = to
      }
      :spread => books.apply(:spread)
    }
  }

  books.apply(:spread)
  for project in Project.all {
    expect (F64(books.waiting(project.name)) - exact[Int(project)]).abs() < 0.01
  }
}
