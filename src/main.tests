// These tests run the real main on a simulated machine.
import json
import tasks
import time
import server/scenarios {
  CommandResult, FakeResponse, PeerRequest, Peers, becomes_true, peer_address, read_file,
  read_file_bytes, run_command, set_disk_fault, set_peer, start_command, wait, write_file,
}
import ./money { Cash }
import ./samples { choice_line, details_line, gift_line }

// The payout service as README.md describes it. It refuses the destination "closed", fails at once
// for "stuck", keeps a call for "hangs" waiting, and asks "busy" to come back in 15 minutes. `paid`
// is what each destination has really got.
shared type FakeService {
  bodies: Map<Text, Text> = Map(),
  paid: Map<Text, Cash> = Map(),
  called_at: List<Moment> = [],
}

FakeService is Peers {
  fn respond(edit self, request: PeerRequest) -> FakeResponse {
    expect request.route == ["POST", "payouts"]
    expect request.header("authorization") == "Bearer placeholder-token"
    key = request.header("idempotency-key") else panic("every payout has a key")
    is_new = not @bodies.has(key)
    expect @bodies.get_or_insert(key, request.body) == request.body  // A retry is the same payout.
    @called_at.push(request.at)

    destination = request.text_at("destination")
    if destination == "busy" {
      return FakeResponse { status: 429, headers: [("retry-after", "900")] }
    }

    if destination == "stuck" { return FakeResponse { status: 500 } }
    if destination == "hangs" { return FakeResponse { status: 500, delay_ms: 90_000 } }
    if destination == "closed" {
      return FakeResponse { body: `{"status":"refused","reason":"account closed"}` }
    }

    amount = json.parse(request.body).at("amount").decode<Cash>() catch e { panic("{e}") }
    if is_new { @paid.get_or_insert(destination, 0) += amount }
    FakeResponse { body: `{"status":"paid","reference":"tr_1"}` }
  }
}

with scenarios, Peers = FakeService {}

// Runs a test's commands on a machine that has new books.
fn with_books(scene: fn()) {
  variables: [Str] = ["PAYOUTS_URL={peer_address("service")}", "PAYOUTS_TOKEN=placeholder-token"]
  scenarios.run(main, autostart: false, settings: variables, () => {
    expect run_command("init books") == CommandResult {}
    scene()
  })
}

test "new books are empty, and can't be started again" {
  with_books(() => {
    expect run_command("status books").stdout.starts_with("Received 0.00\n")
    expect run_command("init books")
      == CommandResult { exit_code: 2, stderr: "upstream: that folder already has books\n" }
  })
}

test "a mistyped folder isn't taken for empty books" {
  with_books(() => {
    run = run_command("status boks")
    expect run.exit_code == 2 and run.stderr.contains("no books")
  })
}

// ## Taking in records

const run_books = "run books --fee 0.25"

// A row of the status, with single spaces: paid, being paid, waiting and fees.
fn row(label: Str) -> Text {
  status = run_command("status books").stdout
  for line in status.lines() {
    if line.strip_prefix("{label}  ") is some(rest) { return rest.words().list().join(" ") }
  }

  ""
}

test "each line gets an answer, and a bad one doesn't stop the rest" {
  with_books(() => {
    input = gift_line("g1", "app", 5)
      + "\n"
      + gift_line("g1", "app", 5)
      + gift_line("g1", "app", 6)
      + `{"type":"gift","id":"g2","project":"app","amount":0}`
      + "\n"
      + gift_line("g3", "app", 1)
    expect run_command(run_books, input: input) == CommandResult {
      exit_code: 1,
      stdout: """
        recorded g1
        repeated g1
        refused line 4: a different record already has its id
        refused line 5: "amount": must be more than 0
        recorded g3

        """,
      stderr: "upstream: lines refused: 2\n",
    }

    expect row("app") == "0.00 0.00 6.00 0.00 needs payment details"
  })
}

test "gifts are answered at once, and spread at the next round" {
  with_books(() => {
    process = start_command(run_books)
    process.type_text(choice_line("c1", "app", [("zlib", 25)]) + gift_line("g1", "app", 8))
    wait(1s)
    expect process.stdout() == "recorded c1\nrecorded g1\n"
    expect row("not spread yet") == "0.00 0.00 8.00 0.00"
    expect run_command(run_books).stderr == "upstream: another worker is using those books\n"

    wait(10m)
    expect row("not spread yet") == "" and row("zlib").starts_with("0.00 0.00 2.00 0.00")
    process.close_input()
    expect process.wait_for_exit(1s) == 0
  })
}

// ## Paying out

fn payable(project: Str, destination: Str, amount: Cash) -> Text {
  details_line("d-{project}", project, destination) + gift_line("g-{project}", project, amount)
}

test "small gifts are combined until they justify the fee" {
  with_books(() => {
    expect run_command(run_books, input: payable("app", "bank", 12.49)).exit_code == 0
    expect Peers.bodies.is_empty()

    expect run_command(run_books, input: gift_line("g2", "app", 0.01))
      == CommandResult { stdout: "recorded g2\n", stderr: "payout 1 to app was paid: tr_1\n" }
    expect Peers.paid["bank"] == 12.25 and row("app") == "12.25 0.00 0.00 0.25"
    expect run_command("statements books app").stdout.contains("gifts from Ann  12.50\n")
    expect run_command("statements books app").stdout.contains("opened {time.date(Clock.now())}\n")
    expect run_command("statements books ap").exit_code == 1
  })
}

test "a payout is made from the very cent at which the options say that it's worthwhile" {
  with_books(() => {
    (fee, percent, least) = each(
      (Cash(0.25), "0.01", Cash(2500)),
      (Cash(0.25), "1.99", Cash(12.57)),
      (Cash(3), "50", Cash(6)),
      (Cash(3), "100", Cash(3.01)),
      (Cash(0.01), "0.5", Cash(2)),
    )
    command = "run books --fee {fee} --max-fee-percent {percent}"
    expect run_command(command, input: payable("app", "bank", least - 0.01)).exit_code == 0
    expect Peers.bodies.is_empty()

    expect run_command(command, input: gift_line("g2", "app", 0.01)).exit_code == 0
    expect Peers.paid["bank"] == least - fee and row("app") == "{least - fee} 0.00 0.00 {fee}"
  })
}

test "an option that makes no sense is refused, and nothing is taken in" {
  with_books(() => {
    options = each(
      "",
      "--fee -0.25",
      "--fee 0.251",
      "--fee 0.25 --max-fee-percent 0",
      "--fee 0.25 --max-fee-percent 100.01",
      "--fee 0.25 --calls 0",
      "--fee 0.25 --every 0s",
    )
    result = run_command("run books {options}", input: payable("app", "bank", 20))
    expect result.exit_code == 2 and result.stdout == "" and Peers.bodies.is_empty()
  })
}

test "a payout that's under way keeps its fee when the options change" {
  with_books(() => {
    set_peer("service", :down)
    expect run_command("{run_books} --patience 1s", input: payable("app", "bank", 20)).exit_code
      == 3

    set_peer("service", :ok)
    expect run_command("run books --fee 1", input: gift_line("g2", "app", 50)).exit_code == 0
    expect Peers.paid["bank"] == 68.75 and row("app") == "68.75 0.00 0.00 1.25"
  })
}

test "a project with no details still passes money on, and is paid when they come" {
  with_books(() => {
    input = choice_line("c1", "app", [("zlib", 40)]) + gift_line("g1", "app", 100)
    _ = run_command(run_books, input: input + details_line("d1", "zlib", "bank-z"))
    expect Peers.paid.keys() == ["bank-z"] and Peers.paid["bank-z"] == 39.75

    _ = run_command(run_books, input: details_line("d2", "app", "bank-a"))
    expect Peers.paid["bank-a"] == 59.75 and row("in all") == "99.50 0.00 0.00 0.50"
  })
}

test "a project that has withdrawn its details isn't paid there" {
  with_books(() => {
    withdrawal = each(
      `{"type":"details","id":"d2","project":"app","destination":null}`,
      `{"type":"details","id":"d2","project":"app"}`,
    )
    expect run_command(run_books, input: payable("app", "old-bank", 20) + withdrawal).exit_code == 0
    expect Peers.bodies.is_empty() and row("app") == "0.00 0.00 20.00 0.00 needs payment details"

    _ = run_command(run_books, input: details_line("d3", "app", "new-bank"))
    expect Peers.paid.keys() == ["new-bank"]
  })
}

test "a refused payout costs nothing, and waits for new details" {
  with_books(() => {
    expect run_command(run_books, input: payable("app", "closed", 20)).exit_code == 0
    expect row("app") == "0.00 0.00 20.00 0.00 needs payment details"

    _ = run_command(run_books, input: details_line("d2", "app", "bank"))
    expect Peers.paid["bank"] == 19.75 and Peers.bodies.size == 2
  })
}

test "a payout that's stuck holds up no other, and is left for the next run" {
  with_books(() => {
    input = payable("app", "stuck", 20) + payable("zlib", "bank", 30)
    result = run_command("{run_books} --calls 1 --patience 10s", input: input)
    expect result.exit_code == 3 and result.stderr.ends_with("left for the next run: 1\n")
    expect row("app") == "0.00 20.00 0.00 0.00" and Peers.paid["bank"] == 29.75
  })
}

test "refused lines decide the exit code, even if payouts are left too" {
  with_books(() => {
    result = run_command("{run_books} --patience 1s", input: payable("app", "stuck", 20) + "oops")
    expect result.exit_code == 1 and result.stderr.contains("left for the next run: 1\n")
  })
}

// Projects whose calls get no answer in time.
fn hanging(count: Int) -> Text {
  List.filled_by(count, n => payable("p{n}", "hangs", 20)).join("")
}

// One try at each of the others takes 12 s, which is longer than the patience.
test "a run doesn't give up on a payout that's in line behind calls that hang" {
  with_books(() => {
    input = hanging(96) + payable("zlib", "bank", 30)
    result = run_command("{run_books} --timeout 1s --patience 10s", input: input)
    expect result.exit_code == 3 and result.stderr.ends_with("left for the next run: 96\n")
    expect Peers.paid["bank"] == 29.75
  })
}

test "a payout that an earlier run left gets a try too, however long the line" {
  with_books(() => {
    impatient = "{run_books} --calls 1 --timeout 1s --patience 2s"
    set_peer("service", :down)
    expect run_command(impatient, input: hanging(5) + payable("zlib", "bank", 30)).exit_code == 3

    set_peer("service", :ok)
    expect run_command(impatient).stderr.ends_with("left for the next run: 5\n")
    expect Peers.paid["bank"] == 29.75
  })
}

test "a run ends when each payout has had a try, and its patience has run out after that" {
  with_books(() => {
    command = "{run_books} --calls 2 --timeout 5s --patience 7s"
    process = start_command(command, piped_input: hanging(6).bytes)
    expect process.wait_for_exit(21s) is none and Peers.bodies.size == 6
    expect process.wait_for_exit(2s) == 3
  })
}

test "a run waits for as long as its input is open, and then for ten minutes" {
  with_books(() => {
    process = start_command(run_books)
    process.type_text(payable("app", "stuck", 20))
    expect process.wait_for_exit(1h) is none
    process.close_input()
    expect process.wait_for_exit(9m + 59s) is none and process.wait_for_exit(2s) == 3
  })
}

test "a new payout doesn't wait for the retries of calls that hang" {
  with_books(() => {
    (calls, longest_wait) = each((2, 0s), (8, 0s), (1, 5s))
    process = start_command("{run_books} --every 1s --timeout 5s --calls {calls}")
    process.type_text(hanging(24))
    wait(125s)
    expect Peers.bodies.size == 24

    for n in 1..=5 {
      process.type_text(payable("new{n}", "bank-{n}", 30))
      expect becomes_true(1.5s + longest_wait, () => Peers.paid.has("bank-{n}"))
    }
  })
}

test "gifts go on arriving during an outage, and share one fee after it" {
  with_books(() => {
    set_peer("service", each(:down, :stall, :status(503), :slow(2m), :late(5s)))
    process = start_command("{run_books} --every 1m")
    process.type_text(payable("app", "bank", 20))
    for id in ["g2", "g3"] {
      wait(90s)
      process.type_text(gift_line(id, "app", 50))
      expect becomes_true(1s, () => process.stdout().ends_with("recorded {id}\n"))
    }

    wait(1m)
    expect row("app") == "0.00 20.00 100.00 0.00"
    set_peer("service", :ok)
    process.close_input()
    expect process.wait_for_exit(10m) == 0
    expect Peers.paid["bank"] == 119.50 and row("app") == "119.50 0.00 0.00 0.50"
  })
}

test "a slow service gets several calls at once, up to the limit" {
  with_books(() => {
    set_peer("service", :slow(30s))
    input = ["a", "b", "c", "d", "e", "f"].map(project => payable(project, "bank", 20)).join("")
    process = start_command("{run_books} --calls 3", piped_input: input.bytes)
    wait(45s)
    expect row("in all") == "59.25 60.00 0.00 0.75"
    expect process.wait_for_exit(20s) == 0
  })
}

test "retries count toward the limit on calls, and are made several at once too" {
  with_books(() => {
    set_peer("service", :down)
    process = start_command("{run_books} --every 1s --calls 3")
    process.type_text(["a", "b", "c", "d"].map(project => payable(project, "bank", 20)).join(""))
    wait(1.1s)
    set_peer("service", :slow(30s))
    wait(5s)
    process.type_text(["e", "f", "g"].map(project => payable(project, "new", 20)).join(""))
    wait(40s)
    expect Peers.paid["bank"] == 39.50 and Peers.paid["new"] == 19.75
  })
}

test "retries start after about a second, slow to one in five minutes, and go on" {
  with_books(() => {
    _ = run_command("{run_books} --patience 3h", input: payable("app", "stuck", 20))
    times = Peers.called_at
    expect times[times.size - 1] - times[0] > 2h + 54m

    var longest = 1s
    for at in 1..times.size {
      expect longest / 2 <= times[at] - times[at - 1] < longest + 0.1s
      longest = min(longest * 2, 5m)
    }
  })
}

test "a payout that's told to come back later does, and holds up no other meanwhile" {
  with_books(() => {
    input = payable("app", "busy", 20) + payable("zlib", "bank", 30)
    process = start_command("{run_books} --calls 1 --patience 1h", piped_input: input.bytes)
    wait(1s)
    expect Peers.paid["bank"] == 29.75
    wait(14m + 58s)
    expect Peers.called_at.size == 2
    wait(2s)
    expect Peers.called_at.size == 3 and process.exit_code() is none
  })
}

// ## Failures

// Of 120.00 given, app ends up with 70.00 and zlib with 50.00. The last choice comes too late to
// move any of it.
fn feed() -> Text {
  choice_line("c1", "app", [("zlib", 30)])
    + payable("app", "bank-a", 100)
    + payable("zlib", "bank-z", 20)
    + choice_line("c2", "app", [("zlib", 100)])
}

// Sends the whole feed again, as someone would after a failure, and checks that the service and the
// books agree that each project was paid once.
fn finish_and_check() {
  expect run_command(run_books, input: feed()).exit_code == 0
  expect Peers.paid["bank-a"] == 69.75 and Peers.paid["bank-z"] == 49.75
  expect row("in all") == "119.50 0.00 0.00 0.50"
}

test "whatever fails, each project is paid once" {
  with_books(() => {
    first = simulate(() => run_command("{run_books} --patience 1m", input: feed()))

    // A gift that was acknowledged is never lost.
    if first.stdout.contains("recorded g-zlib") {
      expect run_command("status books").stdout.starts_with("Received 120.00\n")
    }

    finish_and_check()
  })
}

// The new gift would change the payout's amount if the books had forgotten opening it.
test "whatever fails, a payout that the service has seen is in the books" {
  with_books(() => {
    input = payable("app", "bank", 20)
    _ = simulate(() => run_command("{run_books} --patience 1m", input: input))
    expect run_command(run_books, input: input + gift_line("g2", "app", 30)).exit_code == 0

    fees: Cash = Cash(0.25) * Peers.bodies.size
    expect Peers.paid["bank"] + fees == 50 and row("app") == "{50 - fees} 0.00 0.00 {fees}"
  })
}

test "workers that start together, with a flaky service, pay each project once" {
  with_books(() => {
    set_peer("service", :flaky(50))
    _ = simulate(only: [], () => tasks.map_index(3, _ => run_command(run_books, input: feed())))
    set_peer("service", :ok)
    finish_and_check()
  })
}

test "a payout that's cut off by a kill goes to its first destination, once" {
  with_books(() => {
    set_peer("service", :slow(20s))
    process = start_command(run_books, piped_input: feed().bytes)
    wait(10s)
    process.signal(:kill)
    wait(1m)
    expect Peers.paid.size == 2 and row("in all") == "0.00 120.00 0.00 0.00"

    expect run_command(run_books, input: details_line("d2", "app", "new-bank")).exit_code == 0
    expect not Peers.paid.has("new-bank")
    finish_and_check()
  })
}

test "books that are restored from a backup and fed again don't repeat a payout" {
  with_books(() => {
    backup = read_file("books/journal") else panic("init has made it")
    finish_and_check()
    write_file("books/journal", backup)
    finish_and_check()
  })
}

// The two payouts have the same body, so only their keys tell the service that both are owed.
test "two sets of books at one service don't share their keys" {
  with_books(() => {
    expect run_command("init others").exit_code == 0
    for folder in ["books", "others"] {
      _ = run_command("run {folder} --fee 0.25", input: payable("app", "bank", 20))
    }

    expect Peers.bodies.size == 2 and Peers.paid["bank"] == 39.50
  })
}

test "nothing is acknowledged or sent once the disk fails" {
  with_books(() => {
    process = start_command(run_books)
    wait(1s)
    set_disk_fault(each(:full, :error))
    process.type_text(feed())
    process.close_input()
    expect process.wait_for_exit(1m) == 2 and process.stdout() == "" and Peers.bodies.is_empty()

    set_disk_fault(:ok)
    finish_and_check()
  })
}

test "a damaged journal stops every command, and nothing is sent" {
  with_books(() => {
    set_peer("service", :down)
    _ = run_command("{run_books} --patience 1s", input: feed())
    set_peer("service", :ok, optional: true)
    damaged =
      (read_file("books/journal") else panic("init has made it")).replace("bank-a", "bank-x")
    write_file("books/journal", damaged)

    expect run_command(each(run_books, "status books", "statements books app"))
      == CommandResult { exit_code: 2, stderr: "upstream: line 2 of the journal is damaged\n" }
    expect Peers.bodies.is_empty() and read_file("books/journal") == damaged
  })
}

test "a journal that's cut short after a run isn't taken for one that a crash tore" {
  with_books(() => {
    finish_and_check()
    cut = (read_file("books/journal") else panic("init has made it")).first_bytes(200)
    write_file("books/journal", cut)

    result = run_command(each(run_books, "status books", "statements books app"))
    expect result.exit_code == 2 and result.stdout == "" and result.stderr.contains("cut short")
    expect read_file("books/journal") == cut
  })
}

test "a worker that keeps running saves a checkpoint every hour" {
  with_books(() => {
    process = start_command("{run_books} --every 1m")
    for id in ["g1", "g2"] {
      earlier = read_file_bytes("books/checkpoint")
      process.type_text(gift_line(id, "app", 1))
      wait(58m)
      expect read_file_bytes("books/checkpoint") == earlier
      wait(3m)
      expect read_file_bytes("books/checkpoint") != earlier
    }
  })
}

test "a checkpoint that can't be saved doesn't stop the work" {
  with_books(() => {
    process = start_command(run_books)
    wait(1s)
    write_file("books/checkpoint/in-the-way", "")
    process.type_text(feed())
    process.close_input()
    expect process.wait_for_exit(1m) == 0 and process.stderr().contains("wasn't saved")
    expect Peers.paid["bank-a"] == 69.75 and Peers.paid["bank-z"] == 49.75
  })
}

// ## Earlier releases

// The first release wrote this journal, and gave the answers below. It has a loop that reaches the
// limit on hops, closed loops, ties in rounding, remainders, a refused payout, withdrawn details, a
// change of fee, and a payout that's still under way. If one of these tests fails, the change would
// rewrite people's books, so mend the code and not the numbers.
const first_release: [u8] = embed "../test/first-release-loops.journal"

test "books from the first release replay to the same amounts" {
  with_books(() => {
    write_file("books/journal", first_release)
    expect run_command("status books").stdout == """
      Received 1279.28

      project    paid  being paid     waiting  fees
      app        0.00        0.00     0.02162  0.00  needs payment details
      curl      59.51       14.18    0.002522  0.30
      drain      0.00        0.00  993.263738  0.00  needs payment details
      feeder     0.00        0.00      2.5025  0.00  needs payment details
      ring1      0.00        0.00        3.00  0.00  needs payment details
      ring2      0.00        0.00       6.006  0.00  needs payment details
      selfish    0.00        0.00      1.5015  0.00  needs payment details
      slow1      0.00        0.00    6.736262  0.00  needs payment details
      ssl       42.05        0.00   41.515339  0.25  needs payment details
      zlib       0.00        0.00  108.440519  0.00  needs payment details
      in all   101.56       14.18     1162.99  0.55

      """
  })
}

// The service would pay again for another key, and reject another body.
test "a payout that the first release left is sent again byte for byte" {
  with_books(() => {
    write_file("books/journal", first_release)
    key = "725ee456-f309-4cc3-a3c6-f595ac6a8e57/curl/3"
    body = `{"project":"curl","number":3,"destination":"stuck","amount":13.93,"fee":0.25,`
      + `"statement":{"sources":[{"from":"carried_over","amount":0.003453},`
      + `{"from":{"donor":"Zoë \"Z\""},"amount":12.147000},`
      + `{"from":{"donor":"Ann"},"amount":1.012250},{"from":{"project":"ssl"},"amount":0.014220},`
      + `{"from":{"project":"app"},"amount":1.005599}],"carried_forward":0.002522}}`

    // The first run replays the journal, and the second starts from the checkpoint.
    for _ in 0..2 {
      Peers.bodies.clear()
      expect run_command("{run_books} --patience 1s").exit_code == 3
      expect Peers.bodies.keys() == [key] and Peers.bodies[key] == body
    }
  })
}
