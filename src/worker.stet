// The running worker. One task owns the books, and the others send it news through a queue.
import io
import queue
import semaphore
import system
import tasks
import ./clerk { Batch, Clerk, News }
import ./journal { Journal }
import ./ledger { Settlement }
import ./payouts { Payout, Terms }
import ./records
import ./service { Calls, Retries, Service }

pub data Options { terms: Terms, round_every: Duration, max_calls: Size, patience: Duration }

pub data Summary { refused_lines: Int, under_way: Int }

// How much news may wait, and so how much can share one sync. When the queue is full, the input
// waits.
const batch_size = 4096

const checkpoint_every = 1h

shared port Inbox = queue.Queue<News> { handle }

fn inbox(take request: queue.Request<News>) -> queue.Response<News> { Inbox.handle(request) }

// The payouts that have been saved and are to be sent. It has no limit, so that the books never
// wait for the service.
shared port Outbox = queue.Queue<Payout> { handle }

fn outbox(take request: queue.Request<Payout>) -> queue.Response<Payout> { Outbox.handle(request) }

// Works until standard input has ended, and the payouts are settled or its patience runs out.
pub fn run(folder: Path, payer: Service, options: Options) -> Summary {
  claim before Clerk.new(_, terms) { terms == options.terms }

  var (file, books) = journal.open(folder)
  var desk = Clerk(take books.ledger, options.terms)
  books_id = take books.id
  with Inbox = queue.Queue<News>.new(batch_size),
      Outbox = queue.Queue<Payout>.new(system.no_limit),
      Calls = semaphore.Semaphore.new(options.max_calls),
      Retries = semaphore.Semaphore.new(service.max_retries(options.max_calls)) {
    _ = tasks.all(
      () => tasks.cancel_when(
        () => keep_books(edit desk, edit file, options.patience),
        () => send_payouts(payer, books_id),
      ),
      () => take_input(options.round_every),
    )
  }

  Summary { refused_lines: desk.refused_lines, under_way: desk.under_way }
}

fn keep_books(edit desk: Clerk, edit file: Journal, patience: Duration) {
  var checkpoint_due = Clock.monotonic()
  loop {
    carry_out(desk.take_batch(), edit file)
    if desk.is_finished() { break }
    if Clock.monotonic() >= checkpoint_due {
      save_checkpoint(desk, edit file)
      checkpoint_due = Clock.monotonic() + checkpoint_every
    }

    limit = if desk.may_give_up() { patience } else { forever }
    :ok(all_news) = tasks.limit_waits(limit, () => queue.pop_many(inbox, batch_size)) else break
    now = Clock.now()
    for news in all_news { desk.handle(news, now) }
  }

  if not tasks.is_canceled() { save_checkpoint(desk, edit file) }
}

// The books are safe without it, so a failure doesn't stop the work.
fn save_checkpoint(desk: Clerk, edit file: Journal) {
  file.save_checkpoint(desk.books) catch e { Log.line("the checkpoint wasn't saved: {e}") }
}

// If the save fails, the books in memory are ahead of the disk, so the failure has to end the run.
fn carry_out(take batch: Batch, edit file: Journal) {
  // Nothing is sent or acknowledged until the batch's entries are on the disk.
  spec is_empty = (old batch).entries.is_empty()
  claim before queue.put<Payout>(_, _) { is_empty or Journal.append returned _ }
  claim before io.write_stdout(_) { is_empty or Journal.append returned _ }

  if not batch.entries.is_empty() { file.append(batch.entries) }
  for payout in take batch.payouts { _ = queue.put(outbox, payout) }
  for settlement in batch.settled {
    payout: LogLine = "payout {settlement.number} to {settlement.project}"
    match settlement.outcome {
      :paid(reference) => Log.line("{payout} was paid: {reference}")
      :refused(reason) => Log.line("{payout} was refused: {reason}")
    }
  }

  if not batch.answers.is_empty() { io.write_stdout(batch.answers) }
}

// Each payout has a task of its own, so none waits for another's retries.
fn send_payouts(payer: Service, books_id: Str) {
  tasks.workers(
    max_tasks: tasks.unlimited,
    () => queue.pop(outbox),
    payout => {
      outcome = payer.send(books_id, payout, on_first_failure: () => {
        _ = queue.put(inbox, :first_try_failed(payout.project))
      }) else return

      settlement = Settlement { project: payout.project, number: payout.number, outcome }
      _ = queue.put(inbox, :settled(settlement))
    },
  )
}

fn take_input(round_every: Duration) {
  tasks.cancel_when(read_lines, () => {
    while tasks.sleep(round_every) is :woke { _ = queue.put(inbox, :round) }
  })

  _ = queue.put(inbox, :input_ended)
}

fn read_lines() {
  var input = io.stdin(), number = 0
  while input.read_line() is some(line) {
    number += 1
    if line.trim().is_empty() { continue }
    news = News.record(number, records.parse(line)) catch e { :bad_line(number, "{e}") }
    if not queue.put(inbox, news) { return }
  }
}
