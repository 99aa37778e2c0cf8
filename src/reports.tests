import ./payouts { Outcome, Terms }
import ./records

fn Ledger.take_in(edit self, line: Str) { @apply(:record(records.parse(line))) }

fn Ledger.pay(edit self, project: Str, outcome: Outcome?) {
  terms = Terms { fee: 0.25, max_fee_percent: 2 }
  @apply(:open(@opening(project, terms, Moment.epoch()) else panic("it's due")))
  number = @accounts[project].history.size + 1
  if outcome is some(answer) {
    @apply(:settle(ledger.Settlement { project, number, outcome: answer }))
  }
}

// Books with money in each of the places where it can be.
fn sample_books() -> Ledger {
  var books = Ledger()
  books.take_in(`{"type":"choice","id":"c1","project":"app","passes":{"curl":30.5,"zlib":20}}`)
  for project in ["app", "curl", "zlib"] {
    books.apply(:record(:details(records.Details { id: project, project, destination: "bank" })))
  }

  books.take_in(`{"type":"gift","id":"g1","project":"app","amount":101,"donor":"Ann"}`)
  books.take_in(`{"type":"gift","id":"g2","project":"curl","amount":2}`)
  books.take_in(`{"type":"gift","id":"g3","project":"curl","amount":3,"donor":"Bo\u001b[2J"}`)
  books.apply(:spread)
  books.pay("app", :paid("tr_1"))
  books.pay("curl", none)
  books.pay("zlib", :refused("account closed"))
  books.take_in(`{"type":"gift","id":"g4","project":"app","amount":7}`)
  books
}

test "the status says where every cent is" {
  expect status(sample_books()) == """
    Received 113.00

    project          paid  being paid  waiting  fees
    app             49.74        0.00    0.005  0.25
    curl             0.00       35.80    0.005  0.00
    zlib             0.00        0.00    20.20  0.00  needs payment details
    not spread yet   0.00        0.00     7.00  0.00
    in all          49.74       35.80    27.21  0.25

    """
}
