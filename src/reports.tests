import ./payouts { Outcome, Terms }
import ./records
import ./samples { gift_to }

fn Ledger.take_in(edit self, line: Str) { @apply(:record(records.parse(line))) }

fn Ledger.pay(edit self, project: Str, outcome: Outcome?) {
  terms = Terms { fee: 0.25, max_fee_percent: 2 }
  @apply(:open(@opening(project, terms, Moment.epoch()) else panic("it's due")))
  number = @accounts[project].history.size + 1
  if outcome is some(answer) {
    @apply(:settle(ledger.Settlement { project, number, outcome: answer }))
  }
}

// Books with money in each of the places where it can be.
fn sample_books() -> Ledger {
  var books = Ledger()
  books.take_in(`{"type":"choice","id":"c1","project":"app","passes":{"curl":30.5,"zlib":20}}`)
  for project in ["app", "curl", "zlib"] {
    books.apply(:record(:details(records.Details { id: project, project, destination: "bank" })))
  }

  books.take_in(`{"type":"gift","id":"g1","project":"app","amount":101,"donor":"Ann"}`)
  books.take_in(`{"type":"gift","id":"g2","project":"curl","amount":2}`)
  books.take_in(`{"type":"gift","id":"g3","project":"curl","amount":3,"donor":"Bo\u001b[2J"}`)
  books.apply(:spread)
  books.pay("app", :paid("tr_1"))
  books.pay("curl", none)
  books.pay("zlib", :refused("account closed"))
  books.take_in(`{"type":"gift","id":"g4","project":"app","amount":7}`)
  books
}

test "the status says where every cent is" {
  expect status(sample_books()) == """
    Received 113.00

    project          paid  being paid  waiting  fees
    app             49.74        0.00    0.005  0.25
    curl             0.00       35.80    0.005  0.00
    zlib             0.00        0.00    20.20  0.00  needs payment details
    not spread yet   0.00        0.00     7.00  0.00
    in all          49.74       35.80    27.21  0.25

    """
}

test "a statement lists the sources, and a donor's name can't control the terminal" {
  expect statements(sample_books().accounts["curl"]) == """
    Payout 1 to curl at bank, opened 1970-01-01
    Being paid
    anonymous gifts      2.00
    gifts from Bo�[2J    3.00
    passed on by app   30.805
    fee                 -0.25
    carried forward    -0.005
    payout              35.55

    """
}

test "each statement picks up where the last one stopped" {
  var books = sample_books()
  books.take_in(`{"type":"gift","id":"g5","project":"app","amount":94,"donor":"Cy"}`)
  books.apply(:spread)
  books.pay("app", :refused("account closed"))
  expect statements(books.accounts["app"]) == """
    Payout 1 to app at bank, opened 1970-01-01
    Paid, with reference tr_1
    gifts from Ann   49.995
    fee               -0.25
    carried forward  -0.005
    payout            49.74

    Payout 2 to app at bank, opened 1970-01-01
    Refused, so the money and the fee went back to waiting: account closed
    left from the last payout  0.005
    anonymous gifts            3.465
    gifts from Cy              46.53
    fee                        -0.25
    payout                     49.75

    """
}

// The statement for a payout of one gift from each of these donors.
fn statement_for(donors: [Text]) -> Text {
  var books = Ledger()
  books.take_in(`{"type":"details","id":"d1","project":"app","destination":"bank"}`)
  for n, donor in donors {
    books.apply(:record(:gift(gift_to("app", 20, donor: donor, id: "g{n}"))))
  }

  books.apply(:spread)
  books.pay("app", none)
  statements(books.accounts["app"])
}

test "one donor's long name doesn't make every line of a statement as long" {
  printed = statement_for(["x".repeat(20_000)] + List.filled_by(100, n => "Donor {n}"))
  expect printed.size < 100_000
}

test "whatever a donor is called, each source has one short line" (name: records.Words) {
  donor = name + each("", "x", "界", "\n", "\u{202e}").repeat(each(10, 300, 2000))
  lines = statement_for([donor, "Not {donor}"]).lines().map(line => "{line}")
  expect lines.size == 6 and lines[2].ends_with("  20.00") and lines[3].ends_with("  20.00")
  expect lines.all(line => unicode.display_width(line) <= 320)
}

test "a name is printed whole up to 250 bytes, and marked if it's shortened" {
  name = "é".repeat(125)
  printed = statement_for([name, name + "x"])
  expect printed.contains("from {name}  ") and printed.contains("from {name}…  ")
}
