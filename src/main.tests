// These tests run the real main on a simulated machine.
import server/scenarios { CommandResult, run_command }

with scenarios

// Runs a test's commands on a machine that has new books.
fn with_books(scene: fn()) {
  scenarios.run(main, autostart: false, () => {
    expect run_command("init books") == CommandResult {}
    scene()
  })
}

test "new books are empty, and can't be started again" {
  with_books(() => {
    expect run_command("status books").stdout.starts_with("Received 0.00\n")
    expect run_command("init books")
      == CommandResult { exit_code: 2, stderr: "upstream: that folder already has books\n" }
  })
}

test "a mistyped folder isn't taken for empty books" {
  with_books(() => {
    run = run_command("status boks")
    expect run.exit_code == 2 and run.stderr.contains("no books")
  })
}
