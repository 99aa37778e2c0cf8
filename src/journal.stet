// The books on disk: a file to which lines are only ever added. Each line is a checksum, the line's
// number and some JSON. The first is the header, and each of the others is a batch of entries,
// which count together or not at all.
import crc
import io
import json { Json }
import uuid
import ./checkpoint { Checkpoint, Prefix }
import ./ledger { Entry, Ledger }

// `id` keeps these books' payouts apart from others' at the same service.
data Header { id: Text }
Header is Json { is_saved = true }

pub data Books { id: Text, ledger: Ledger }

pub type Problem = no_books | already_exists | in_use | damaged(line: Int) | cut_short(line: Int)

pub Problem is Shown {
  fn text(self) -> LogLine {
    match self {
      :no_books => "there are no books in that folder, and `upstream init` starts new ones"
      :already_exists => "that folder already has books"
      :in_use => "another worker is using those books"
      :damaged(line) => "line {line} of the journal is damaged"
      :cut_short(line) =>
        "the journal is cut short in line {line}: restore it, or delete the checkpoint to go on"
    }
  }
}

// The right to add to the books, which only one worker has at a time.
pub type Journal { folder: Path, lock: io.Lock, file: io.Appender, progress: Progress }

// The journal's whole lines, and how many of them the checkpoint covers. If no checkpoint fits,
// that's just the header.
data Progress { lines: Prefix, in_checkpoint: Int }

fn path_in(folder: Path) -> Path { "{folder}/journal" }

pub fn create(folder: Path) {
  io.make_folders(folder)
  header = Header { id: "{uuid.v4(Random.bytes(16))}" }
  io.save_new(
    path_in(folder),
    frame(1, json.encode(header)) + "\n",
  ) catch io.Error { reason: :exists, .. } {
    fail Problem.already_exists
  }
}

// This needs no lock, so it works beside a running worker.
pub fn read(folder: Path) -> Books {
  replay(folder, _ => {}).0
}

// The journal is copied as it's read. That drops a last line that a crash cut short. It also makes
// sure that all the rest is on the disk, even if the last run's sync failed, so that no payout is
// sent that a power cut could make us forget.
pub fn open(folder: Path) -> (Journal, Books) {
  if not io.exists(path_in(folder)) { fail Problem.no_books }
  lock = io.lock("{folder}/", 0s) catch io.Error { reason: :busy, .. } { fail Problem.in_use }

  var replayed: (Books, Progress)? = none
  io.save_with(path_in(folder), add => {
    replayed = replay(folder, line => add(concat([line, "\n"])))
  })

  (books, progress) = take replayed else panic("the save has called its closure")

  // A checkpoint from before a restore would make the next torn line look like damage.
  if progress.in_checkpoint == 1 { checkpoint.remove(folder) }
  (Journal { folder, lock, file: io.open_appender(path_in(folder)), progress }, books)
}

// The entries are on the disk when this returns.
pub fn Journal.append(edit self, entries: [Entry]) {
  claim if succeeds { io.Appender.sync returned _ }

  line = frame(@progress.lines.line_count + 1, json.encode(entries))
  @file.add(line + "\n")
  @file.sync()
  @progress.lines.add_line(line)
}

// `books` has to be the result of exactly the entries that are in the journal.
pub fn Journal.save_checkpoint(edit self, books: Ledger) {
  if @progress.in_checkpoint == @progress.lines.line_count { return }
  checkpoint.save(@folder, Checkpoint { covers: @progress.lines, ledger: books })
  @progress.in_checkpoint = @progress.lines.line_count
}

// Passes each whole line to `on_line`.
fn replay<E>(folder: Path, on_line: fn([u8]) fails E) -> (Books, Progress) {
  if not io.exists(path_in(folder)) { fail Problem.no_books }

  // The checkpoint is read first, so that a running worker can't get it ahead of the reader.
  var saved = checkpoint.load(folder)
  once_whole = saved?.covers.line_count else 0
  if saved is some(found) and not found.covers.begins(path_in(folder)) { saved = none }
  start = take saved else Checkpoint { covers: Prefix { line_count: 1 }, ledger: Ledger() }
  var Checkpoint { covers, ledger: books } = take start
  var reader = io.reader(path_in(folder)), lines = Prefix {}

  first = reader.read_until('\n') else []
  header = parse_line<Header>(1, first) else fail Problem.damaged(1)
  on_line(first)
  lines.add_line(first)

  loop {
    line = reader.read_until('\n') else break
    number = lines.line_count + 1
    if number > covers.line_count {
      entries = parse_line<List<Entry>>(number, line) else {
        // A crash leaves a last line that has no end, or has zeros where a page wasn't written.
        has_end = reader.position() > lines.size + line.size
        is_torn = not has_end or (line.has(0) and reader.fill(1) == 0)
        if not is_torn { fail Problem.damaged(number) }

        // But no crash tears a line that was once whole, and such a line may have been acted on.
        if number <= once_whole { fail Problem.cut_short(number) }
        break
      }

      for entry in entries {
        books.apply(entry) catch _ { fail Problem.damaged(number) }
      }
    }

    on_line(line)
    lines.add_line(line)
  }

  if lines.line_count < once_whole {
    Log.line("the journal has lost its lines from {lines.line_count + 1} on, or it's a backup")
  }

  (Books { id: header.id, ledger: books }, Progress { lines, in_checkpoint: covers.line_count })
}

fn frame(number: Int, value: Str) -> Text {
  body = "{number} {value}"
  "{checksum(body)} {body}"
}

fn parse_line<T: Json + Owned>(number: Int, line: [u8]) -> T? {
  (sum, some(body)) = line.cut(' ') else return none
  if sum != checksum(body).bytes { return none }
  json.decode_saved<T>(try body.strip_prefix("{number} ")) catch _ { none }
}

fn checksum(body: [u8]) -> Text { crc.crc32(0, body).hex(8) }
