import system { FakeDisk }
import ./samples { gift_to }

with Fs, Disk, FileInfo, FileControl = FakeDisk.new()

// Opens the books, as a run does, and adds a batch for each of these gifts of 5.00.
fn add_gifts(ids: [Str]) {
  var (journal, _) = open("books")
  for id in ids {
    journal.append([:record(:gift(gift_to("curl", 5, id: id))), :spread])
  }
}

fn start_with_gifts() {
  create("books")
  add_gifts(["g1", "g2"])
}

fn lines() -> List<Text> {
  io.read_text("books/journal").lines().map(line => "{line}\n")
}

test "what's added is there for the next run" {
  start_with_gifts()
  add_gifts(["g3"])
  expect read("books").ledger.accounts["curl"].waiting.total == 15
}

test "books are never made by accident, or made twice" {
  expect open("books") fails Problem.no_books
  expect read("books") fails Problem.no_books
  create("books")
  expect create("books") fails Problem.already_exists
}

test "only one worker has the books, though anyone can read them" {
  start_with_gifts()
  _first = open("books")
  expect open("books") fails Problem.in_use
  expect read("books").ledger.received == 10
}

test "a last line that a crash tore is dropped" {
  start_with_gifts()
  whole = lines()
  torn =
    each(whole[2].first_bytes(1), whole[2].first_bytes(40), whole[2].replace("curl", "\0\0\0\0"))
  io.save("books/journal", whole[0] + whole[1] + torn)
  add_gifts(["g3"])
  expect read("books").ledger.records.keys() == ["g1", "g3"]
}

test "a line that's changed, lost or repeated stops the worker, which leaves the file alone" {
  start_with_gifts()
  whole = lines()
  (rest, line) = each(
    (whole[1].replace("curl", "wget") + whole[2], 2),
    (whole[1].replace("curl", "\0\0\0\0") + whole[2], 2),
    (whole[1] + whole[2].replace("curl", "wget"), 3),
    (whole[2], 2),
    (whole[1] + whole[1], 3),
  )
  io.save("books/journal", whole[0] + rest)
  expect open("books") fails Problem.damaged(line)
  expect io.read_text("books/journal") == whole[0] + rest
}
