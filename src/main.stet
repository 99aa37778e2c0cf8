// upstream init BOOKS
// upstream run BOOKS < RECORDS
// upstream status BOOKS
import cli
import io
import system
import ./journal
import ./reports
import ./worker

// Divides gifts among projects and the projects that they support, and pays them out.
type Command =
  | init(books: cli.File)      // start new books in a folder
  | run(books: cli.File, Run)  // take in records from standard input
  | status(books: cli.File)    // show where every cent is

Command is cli.Cli

data Run {
  every: Period = 10m,  // how often to spread the gifts that have arrived
}

Run is cli.Cli { every as "--every DURATION" }

type Period = Duration where it > 0s

fn run(books: Path, options: Run) -> u8 {
  summary = worker.run(books, worker.Options { round_every: options.every })
  if summary.refused_lines == 0 { return 0 }
  io.report(1, "upstream: lines refused: {summary.refused_lines}")
}

fn carry_out(command: Command) -> u8 {
  match command {
    :init(books) => journal.create(books.path())
    :run(books, options) => return run(books.path(), options)
    :status(books) => io.write_stdout(reports.status(journal.read(books.path()).ledger))
  }

  0
}

fn main() -> u8 {
  system.private_file_modes()  // The books have donors' names and payment details.
  command = cli.read<Command>("upstream") catch e { return cli.report(e) }
  carry_out(command) catch e { io.report(2, "upstream: {e}") }
}
