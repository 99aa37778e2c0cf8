// upstream init BOOKS
// upstream status BOOKS
import cli
import io
import system
import ./journal
import ./reports

// Divides gifts among projects and the projects that they support, and pays them out.
type Command =
  | init(books: cli.File)    // start new books in a folder
  | status(books: cli.File)  // show where every cent is

Command is cli.Cli

fn carry_out(command: Command) -> u8 {
  match command {
    :init(books) => journal.create(books.path())
    :status(books) => io.write_stdout(reports.status(journal.read(books.path()).ledger))
  }

  0
}

fn main() -> u8 {
  system.private_file_modes()  // The books have donors' names and payment details.
  command = cli.read<Command>("upstream") catch e { return cli.report(e) }
  carry_out(command) catch e { io.report(2, "upstream: {e}") }
}
