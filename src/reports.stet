// The books as people read them.
import printf
import time
import unicode
import ./accounts { Account }
import ./funds { Source }
import ./ledger { Ledger }
import ./money
import ./payouts { Outcome, Payout }
import ./totals { Totals }

// A donor's name has no limit, and every line of a statement is as wide as the widest.
const max_name_bytes = 250

pub fn status(books: Ledger) -> Text {
  var rows: List<List<Text>> = [["project", "paid", "being paid", "waiting", "fees"]]
  for project in books.accounts.keys().sorted() {
    account = books.accounts[project]
    var row = totals_row(project, totals.of_account(account))
    if account.destination is none { row.push("needs payment details") }
    rows.push(row)
  }

  if not books.arrived.is_empty() {
    rows.push(totals_row("not spread yet", Totals { waiting: totals.unspread(books) }))
  }

  rows.push(totals_row("in all", totals.of_books(books)))
  "Received {books.received}\n\n"
    + unicode.format_table(rows, [:left, :right, :right, :right, :right])
}

fn totals_row(label: Str, sums: Totals) -> List<Text> {
  var row: List<Text> = [label]
  for amount in [sums.paid, sums.being_paid, sums.waiting, sums.fees] {
    row.push(money.text(amount))
  }

  row
}

// A statement for each of the project's payouts, oldest first.
pub fn statements(account: Account) -> Text {
  var all = account.history.map(settled => statement(settled.payout, settled.outcome))
  if account.sending is some(payout) { all.push(statement(payout, none)) }
  if all.is_empty() { "No payouts yet.\n" } else { all.join("\n") }
}

fn statement(payout: Payout, outcome: Outcome?) -> Text {
  var rows = List<List<Text>>()
  for source, amount in payout.funds.by_source { rows.push([describe(source), money.text(amount)]) }
  rows.push(["fee", "{-payout.terms.fee}"])
  if payout.leftover() > 0 {
    rows.push(["carried forward", money.text(-payout.leftover())])
  }

  rows.push(["payout", "{payout.amount}"])

  state = match outcome {
    none => "Being paid"
    some(:paid(reference)) => "Paid, with reference {reference}"
    some(:refused(reason)) => "Refused, so the money and the fee went back to waiting: {reason}"
  }

  heading = "Payout {payout.number} to {payout.project} at {payout.destination}, "
    + "opened {time.date(payout.opened_at)}"
  "{printf.replace_control_chars(heading)}\n{printf.replace_control_chars(state)}\n"
    + unicode.format_table(rows, [:left, :right])
}

fn describe(source: Source) -> Text {
  match source {
    :donor(name) => "gifts from {shortened(name)}"
    :anonymous => "anonymous gifts"
    :project(name) => "passed on by {name}"
    :carried_over => "left from the last payout"
  }
}

fn shortened(name: Str) -> Text {
  if name.size <= max_name_bytes { name } else { "{name.first_bytes(max_name_bytes)}…" }
}
