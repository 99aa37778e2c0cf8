// The running worker. One task owns the books, and the others send it news through a queue.
import io
import queue
import tasks
import ./clerk { Batch, Clerk, News }
import ./journal { Journal }
import ./records

pub data Options { round_every: Duration }

pub data Summary { refused_lines: Int }

// How much news may wait, and so how much can share one sync. When the queue is full, the input
// waits.
const batch_size = 4096

shared port Inbox = queue.Queue<News> { handle }

fn inbox(take request: queue.Request<News>) -> queue.Response<News> { Inbox.handle(request) }

// Works until standard input has ended.
pub fn run(folder: Path, options: Options) -> Summary {
  var (file, books) = journal.open(folder)
  var desk = Clerk(take books.ledger)
  with Inbox = queue.Queue<News>.new(batch_size) {
    _ = tasks.all(() => keep_books(edit desk, edit file), () => take_input(options.round_every))
  }

  Summary { refused_lines: desk.refused_lines }
}

fn keep_books(edit desk: Clerk, edit file: Journal) {
  while not desk.has_input_ended {
    :ok(all_news) = queue.pop_many(inbox, batch_size) else return
    for news in all_news { desk.handle(news) }
    carry_out(desk.take_batch(), edit file)
  }
}

// If the save fails, the books in memory are ahead of the disk, so the failure has to end the run.
fn carry_out(batch: Batch, edit file: Journal) {
  if not batch.entries.is_empty() { file.append(batch.entries) }
  if not batch.answers.is_empty() { io.write_stdout(batch.answers) }
}

fn take_input(round_every: Duration) {
  tasks.cancel_when(read_lines, () => {
    while tasks.sleep(round_every) is :woke { _ = queue.put(inbox, :round) }
  })

  _ = queue.put(inbox, :input_ended)
}

fn read_lines() {
  var input = io.stdin(), number = 0
  while input.read_line() is some(line) {
    number += 1
    if line.trim().is_empty() { continue }
    news = News.record(number, records.parse(line)) catch e { :bad_line(number, "{e}") }
    if not queue.put(inbox, news) { return }
  }
}
