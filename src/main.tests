// These tests run the real main on a simulated machine.
import server/scenarios { CommandResult, run_command, start_command, wait }
import ./samples { choice_line, gift_line }

with scenarios

// Runs a test's commands on a machine that has new books.
fn with_books(scene: fn()) {
  scenarios.run(main, autostart: false, () => {
    expect run_command("init books") == CommandResult {}
    scene()
  })
}

test "new books are empty, and can't be started again" {
  with_books(() => {
    expect run_command("status books").stdout.starts_with("Received 0.00\n")
    expect run_command("init books")
      == CommandResult { exit_code: 2, stderr: "upstream: that folder already has books\n" }
  })
}

test "a mistyped folder isn't taken for empty books" {
  with_books(() => {
    run = run_command("status boks")
    expect run.exit_code == 2 and run.stderr.contains("no books")
  })
}

// ## Taking in records

const run_books = "run books"

// A row of the status, with single spaces: paid, being paid, waiting and fees.
fn row(label: Str) -> Text {
  status = run_command("status books").stdout
  for line in status.lines() {
    if line.strip_prefix("{label}  ") is some(rest) { return rest.words().list().join(" ") }
  }

  ""
}

test "each line gets an answer, and a bad one doesn't stop the rest" {
  with_books(() => {
    input = gift_line("g1", "app", 5)
      + "\n"
      + gift_line("g1", "app", 5)
      + gift_line("g1", "app", 6)
      + `{"type":"gift","id":"g2","project":"app","amount":0}`
      + "\n"
      + gift_line("g3", "app", 1)
    expect run_command(run_books, input: input) == CommandResult {
      exit_code: 1,
      stdout: """
        recorded g1
        repeated g1
        refused line 4: a different record already has its id
        refused line 5: "amount": must be more than 0
        recorded g3

        """,
      stderr: "upstream: lines refused: 2\n",
    }

    expect row("app") == "0.00 0.00 6.00 0.00 needs payment details"
  })
}

test "gifts are answered at once, and spread at the next round" {
  with_books(() => {
    process = start_command(run_books)
    process.type_text(choice_line("c1", "app", [("zlib", 25)]) + gift_line("g1", "app", 8))
    wait(1s)
    expect process.stdout() == "recorded c1\nrecorded g1\n"
    expect row("not spread yet") == "0.00 0.00 8.00 0.00"
    expect run_command(run_books).stderr == "upstream: another worker is using those books\n"

    wait(10m)
    expect row("not spread yet") == "" and row("zlib").starts_with("0.00 0.00 2.00 0.00")
    process.close_input()
    expect process.wait_for_exit(1s) == 0
  })
}
