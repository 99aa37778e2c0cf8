import system { FakeDisk }
import ./samples { gift_to }

with Fs, Disk, FileInfo, FileControl = FakeDisk.new()

// Opens the books, as a run does, and adds a batch for each of these gifts of 5.00.
fn add_gifts(ids: [Str]) {
  var (journal, _) = open("books")
  for id in ids {
    journal.append([:record(:gift(gift_to("curl", 5, id: id))), :spread])
  }
}

fn start_with_gifts() {
  create("books")
  add_gifts(["g1", "g2"])
}

fn lines() -> List<Text> {
  io.read_text("books/journal").lines().map(line => "{line}\n")
}

test "what's added is there for the next run" {
  start_with_gifts()
  add_gifts(["g3"])
  expect read("books").ledger.accounts["curl"].waiting.total == 15
}

test "books are never made by accident, or made twice" {
  expect open("books") fails Problem.no_books
  expect read("books") fails Problem.no_books
  create("books")
  expect create("books") fails Problem.already_exists
}

test "each set of books gets an id of its own" {
  var ids = Set<Text>()
  for n in 0..100 {
    create("books-{n}")
    expect ids.add(read("books-{n}").id)
  }
}

test "only one worker has the books, though anyone can read them" {
  start_with_gifts()
  _first = open("books")
  expect open("books") fails Problem.in_use
  expect read("books").ledger.received == 10
}

test "a last line that a crash tore is dropped" {
  start_with_gifts()
  whole = lines()
  torn =
    each(whole[2].first_bytes(1), whole[2].first_bytes(40), whole[2].replace("curl", "\0\0\0\0"))
  io.save("books/journal", whole[0] + whole[1] + torn)
  add_gifts(["g3"])
  expect read("books").ledger.records.keys() == ["g1", "g3"]
}

test "a line that's changed, lost or repeated stops the worker, which leaves the file alone" {
  start_with_gifts()
  whole = lines()
  (rest, line) = each(
    (whole[1].replace("curl", "wget") + whole[2], 2),
    (whole[1].replace("curl", "\0\0\0\0") + whole[2], 2),
    (whole[1] + whole[2].replace("curl", "wget"), 3),
    (whole[2], 2),
    (whole[1] + whole[1], 3),
  )
  io.save("books/journal", whole[0] + rest)
  expect open("books") fails Problem.damaged(line)
  expect io.read_text("books/journal") == whole[0] + rest
}

test "a damaged header stops the worker, since the books' id is in every key" {
  start_with_gifts()
  whole = lines()
  id = read("books").id
  contents = each("", whole[1] + whole[2], whole[0].replace(id, "other") + whole[1])
  io.save("books/journal", contents)
  expect open("books") fails Problem.damaged(1)
  expect io.read_text("books/journal") == contents
}

// Skipping such an entry could lose a payout that has been made, or count a gift twice.
test "an intact line that doesn't follow from the earlier ones stops the worker" {
  start_with_gifts()
  entry = each(
    `{"record":{"type":"gift","id":"g1","project":"curl","amount":5.00,"donor":"Ann"}}`,
    `{"open":{"project":"wget","amount":1,"terms":{"fee":0,"max_fee_percent":2},"at":"2027-01-08T00:00:00Z"}}`,
    `{"settle":{"project":"curl","number":1,"outcome":{"paid":"tr_1"}}}`,
    `{"settle":{"project":"wget","number":1,"outcome":{"paid":"tr_1"}}}`,
    `{"from_a_later_release":{}}`,
  )
  io.save("books/journal", lines().join("") + frame(4, "[{entry}]") + "\n")
  expect open("books") fails Problem.damaged(4)
}

test "wherever a crash cuts the last line, its batch counts whole or not at all" {
  start_with_gifts()
  whole = lines()
  for size in 0..whole[2].size {
    io.save("books/journal", whole[0] + whole[1] + whole[2].first_bytes(size))
    add_gifts(["g3"])
    lacks_only_its_end = size == whole[2].size - 1
    expect read("books").ledger.received == if lacks_only_its_end { 15 } else { 10 }
  }
}

// ## Checkpoints

fn make_checkpoint() {
  var (journal, books) = open("books")
  journal.save_checkpoint(books.ledger)
}

test "a checkpoint takes the place of the lines that it covers" {
  create("books")
  var (journal, _) = open("books")
  journal.append([:record(:gift(gift_to("curl", 5)))])

  // This one leaves the gift out, which shows whether it's used.
  journal.save_checkpoint(Ledger())
  journal.append([:record(:gift(gift_to("curl", 7, id: "g2")))])
  expect read("books").ledger.received == 7
}

test "the books are the same with a checkpoint as without" {
  start_with_gifts()
  make_checkpoint()
  add_gifts(["g3"])
  with_one = read("books").ledger
  io.remove("books/checkpoint")
  expect read("books").ledger == with_one and with_one.received == 15
}

test "a damaged checkpoint is ignored" (position: u16, is_cut: Bool) {
  start_with_gifts()
  expected = read("books").ledger
  make_checkpoint()
  var contents = io.read("books/checkpoint")
  at = Int(position) % contents.size
  if is_cut { contents.truncate(at) } else { contents[at] ^= 1 }
  io.save("books/checkpoint", contents)
  expect read("books").ledger == expected
}

test "a checkpoint doesn't hide a journal that was restored or damaged" {
  start_with_gifts()
  make_checkpoint()
  whole = lines()
  io.save("books/journal", whole[0] + whole[1])
  add_gifts(["g3"])
  expect read("books").ledger.records.keys() == ["g1", "g3"]

  io.save("books/journal", whole[0] + whole[1].replace("curl", "wget") + whole[2])
  expect read("books") fails Problem.damaged(2)
}

test "a journal that's cut short can be used once its checkpoint is deleted" {
  start_with_gifts()
  make_checkpoint()
  whole = lines()
  io.save("books/journal", whole[0] + whole[1] + whole[2].first_bytes(40))
  expect open("books") fails Problem.cut_short(3)
  io.remove("books/checkpoint")
  add_gifts(["g3"])
  expect read("books").ledger.records.keys() == ["g1", "g3"]
}

test "a line that a crash tore is still dropped after a checkpoint, or after a restore" {
  start_with_gifts()
  make_checkpoint()
  kept = each(1, 2, 3)
  io.save("books/journal", lines()[..kept].join(""))
  add_gifts(["g3"])
  io.save("books/journal", lines()[..kept].join("") + lines()[kept].first_bytes(40))
  expect read("books").ledger.records.size == kept - 1
}

type Damage = cut_off | zero_the_rest | zero(size: u8) | remove(size: u8) | overwrite(u8)

fn damaged(whole: [u8], at: Int, damage: Damage) -> List<u8> {
  rest = whole[at..]
  match damage {
    :cut_off => copy whole[..at]
    :zero_the_rest => concat([whole[..at], List.filled(rest.size, u8(0))])
    :zero(size) => {
      count = min(Int(size), rest.size)
      concat([whole[..at], List.filled(count, u8(0)), rest[count..]])
    }
    :remove(size) => concat([whole[..at], rest[min(Int(size), rest.size)..]])
    :overwrite(byte) => concat([whole[..at], [byte], rest[1..]])
  }
}

test "no damage loses what a checkpoint has seen without a word" (from_end: u16, damage: Damage) {
  start_with_gifts()
  make_checkpoint()
  expected = read("books").ledger
  (whole, saved) = (io.read("books/journal"), io.read("books/checkpoint"))
  contents = damaged(whole, whole.size - 1 - Int(from_end) % whole.size, damage)
  io.save("books/journal", contents)

  (_, books) = open("books") catch Problem(_) {
    expect io.read("books/journal") == contents and io.read("books/checkpoint") == saved
    return
  }

  // Only an earlier state of the journal, as a backup has, can be opened with less in it.
  if books.ledger != expected {
    expect whole.starts_with(contents) and Log.line.calls.size == 1
  }
}

// ## Earlier releases

const first_release: [u8] = embed "../test/first-release.journal"

// If this fails, a change to the format or to the arithmetic would rewrite people's books.
test "a journal from the first release replays to the same amounts" {
  io.make_folders("books")
  io.save("books/journal", first_release)
  accounts = read("books").ledger.accounts
  expect accounts["app"].waiting.total == 0.009802 and accounts["zlib"].waiting.total == 15.545915
  expect accounts["curl"].history[0].payout.funds.from(:project("app")) == 17.214283
}
