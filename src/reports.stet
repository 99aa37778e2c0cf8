// The books as people read them.
import unicode
import ./ledger { Ledger }
import ./money
import ./totals { Totals }

pub fn status(books: Ledger) -> Text {
  var rows: List<List<Text>> = [["project", "paid", "being paid", "waiting", "fees"]]
  for project in books.accounts.keys().sorted() {
    account = books.accounts[project]
    var row = totals_row(project, totals.of_account(account))
    if account.destination is none { row.push("needs payment details") }
    rows.push(row)
  }

  if not books.arrived.is_empty() {
    rows.push(totals_row("not spread yet", Totals { waiting: totals.unspread(books) }))
  }

  rows.push(totals_row("in all", totals.of_books(books)))
  "Received {books.received}\n\n"
    + unicode.format_table(rows, [:left, :right, :right, :right, :right])
}

fn totals_row(label: Str, sums: Totals) -> List<Text> {
  var row: List<Text> = [label]
  for amount in [sums.paid, sums.being_paid, sums.waiting, sums.fees] {
    row.push(money.text(amount))
  }

  row
}
