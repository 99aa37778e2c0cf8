// Decides what to do about each piece of news, without touching the outside world.
import printf
import ./ledger { Entry, Ledger, Refusal }
import ./records { Record }

pub type News =
  | record(line: Int, Record)
  | bad_line(line: Int, why: Text)
  | round  // It's time to spread the gifts that have arrived.
  | input_ended

// What has been decided and not yet done. The entries have to be saved before the rest is acted on.
pub data Batch { entries: List<Entry> = [], answers: Text = "" }

pub type Clerk {
  pub readonly books: Ledger,
  pub readonly refused_lines: Int = 0,
  pub readonly has_input_ended: Bool = false,
  batch: Batch = Batch {},
}

pub fn Clerk.new(take books: Ledger) -> Clerk { Clerk { books } }

pub fn Clerk.handle(edit self, news: News) {
  match news {
    :record(line, record) => @take_record(line, record)
    :bad_line(line, why) => @refuse(line, why)
    :round => @run_round()
    :input_ended => {
      @has_input_ended = true
      @run_round()
    }
  }
}

pub fn Clerk.take_batch(edit self) -> Batch { replace(edit @batch, Batch {}) }

fn Clerk.take_record(edit self, line: Int, record: Record) {
  @enter(:record(record)) catch refusal {
    if refusal is :repeated { return @batch.answers.add("repeated {record.id()}\n") }
    return @refuse(line, refusal.message)
  }

  @batch.answers.add("recorded {record.id()}\n")
}

fn Clerk.refuse(edit self, line: Int, why: Str) {
  @refused_lines += 1
  @batch.answers.add("refused line {line}: {printf.replace_control_chars(why)}\n")
}

fn Clerk.run_round(edit self) {
  if not @books.arrived.is_empty() {
    @enter(:spread) catch _ { panic("spreading is never refused") }
  }
}

// Every change to the books goes through here, so that the journal gets it too.
fn Clerk.enter(edit self, take entry: Entry) fails Refusal {
  @books.apply(entry)
  @batch.entries.push(entry)
}
