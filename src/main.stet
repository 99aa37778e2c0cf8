// upstream init BOOKS
// upstream run BOOKS --fee AMOUNT < RECORDS
// upstream status BOOKS
// upstream statements BOOKS PROJECT
//
// PAYOUTS_URL says where the payout service is, and PAYOUTS_TOKEN is its token.
import cli
import client
import io
import system
import ./journal
import ./money
import ./payouts
import ./records
import ./reports
import ./service
import ./worker

// Divides gifts among projects and the projects that they support, and pays them out.
type Command =
  | init(books: cli.File)                       // start new books in a folder
  | run(books: cli.File, Run)                   // take in records from standard input, and pay out
  | status(books: cli.File)                     // show where every cent is
  | statements(books: cli.File, project: Text)  // show where a project's payouts came from

Command is cli.Cli

data Run {
  fee: money.Amount,                   // what the service charges for each payout
  max_fee_percent: records.Share = 2,  // pay only when the fee is at most this much of a balance
  every: Period = 10m,                 // how often to spread gifts and pay what's due
  calls: CallCount = 8,                // how many calls to make to the service at once
  timeout: Period = 1m,                // how long to wait for each call
  patience: Period = 10m,              // how long to go on retrying at the end, if nothing settles
}

Run is cli.Cli {
  fee as "--fee AMOUNT"
  max_fee_percent as "--max-fee-percent PERCENT"
  every as "--every DURATION"
  timeout as "--timeout DURATION"
  patience as "--patience DURATION"
}

type Period = Duration where it > 0s
type CallCount = Int where 1 <= it <= 65_535  // Each call takes a local port.

fn run(books: Path, given: Run) -> u8 {
  claim before worker.run(_, _, passed) {
    passed.terms.fee == given.fee and passed.terms.max_fee_percent == given.max_fee_percent
  }

  options = worker.Options {
    terms: payouts.Terms { fee: given.fee, max_fee_percent: given.max_fee_percent },
    round_every: given.every,
    max_calls: given.calls,
    patience: given.patience,
  }

  // The pool is quiet because each failed try is logged along with its payout.
  summary = with Http = client.new_pool(quiet: true) {
    worker.run(books, service.from_settings(given.timeout), options)
  }

  var exit_code: u8 = 0
  if summary.under_way > 0 {
    exit_code = io.report(3, "upstream: payouts left for the next run: {summary.under_way}")
  }

  if summary.refused_lines > 0 {
    exit_code = io.report(1, "upstream: lines refused: {summary.refused_lines}")
  }

  exit_code
}

fn print_statements(folder: Path, project: Str) -> u8 {
  books = journal.read(folder)
  account = books.ledger.accounts.get(project)
    else return io.report(1, "upstream: the books have no account for {project}")
  io.write_stdout(reports.statements(account))
  0
}

fn carry_out(command: Command) -> u8 {
  match command {
    :init(books) => journal.create(books.path())
    :run(books, options) => return run(books.path(), options)
    :status(books) => io.write_stdout(reports.status(journal.read(books.path()).ledger))
    :statements(books, project) => return print_statements(books.path(), project)
  }

  0
}

fn main() -> u8 {
  system.private_file_modes()  // The books have donors' names and payment details.
  command = cli.read<Command>("upstream") catch e { return cli.report(e) }
  carry_out(command) catch e { io.report(2, "upstream: {e}") }
}
