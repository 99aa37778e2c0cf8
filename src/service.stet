// The payout service, whose protocol is in README.md.
import backoff
import json { Json }
import semaphore
import tasks
import web
import ./funds { Source }
import ./money { Cash, Money }
import ./payouts { Outcome, Payout }

const first_delay = 1s
const longest_delay = 5m

// Limits how many calls are made at once.
pub shared port Calls = semaphore.Semaphore

// Limits how many of those calls, or of the places in line for them, are taken by retries.
pub shared port Retries = semaphore.Semaphore

// Retries leave one call free if there are several, so that stuck payouts don't delay a new one.
pub fn max_retries(max_calls: Size) -> Size { max(max_calls - 1, 1) }

pub type Service { api: web.Client }

// The service may compare a retry's body with the first one's, even across an upgrade.
data Order {
  project: Text,
  number: Int,
  destination: Text,
  amount: Cash,
  fee: Cash,
  statement: Statement,
}

data Statement { sources: List<StatementLine>, carried_forward: Money }
data StatementLine { from: Source, amount: Money }
Order is Json

type Answer = paid(Paid) | refused(Refused)
data Paid { reference: Text }
data Refused { reason: Text }
Answer is Json { tag = :member("status") }

// The payout may or may not have been made.
data Unanswered { why: Text, retry_after: Duration = 0s }

pub fn from_settings(timeout: Duration) -> Service {
  Service {
    api: web.Client { ..web.from_env(url: "PAYOUTS_URL", bearer: "PAYOUTS_TOKEN"), timeout },
  }
}

// Tries until the service gives a final answer, and returns none only if the task is canceled.
// Giving up isn't safe, since a try that failed may have been carried out.
pub fn Service.send(self, books_id: Str, payout: Payout, on_first_failure: fn()) -> Outcome? {
  // Every try is this payout, under its own key.
  claim before Service.try_once(_, sent_key, sent) {
    sent_key == idempotency_key(books_id, payout) and identical(sent, payout)
  }

  // It's never tried again after an answer, and never settled without one.
  claim before Service.try_once(_, _, _) { not Service.try_once returned _ }
  claim if result is some(outcome) { last Service.try_once returned answer and answer == outcome }

  key = idempotency_key(books_id, payout)
  var delays = backoff.Backoff.new(Int.max_value(), first_delay, longest_delay)
  var is_retry = false
  loop {
    return in_turn(is_retry, () => @try_once(key, payout)) catch e {
      Unanswered(failure) = e else return none
      if tasks.is_canceled() { return none }
      Log.line("payout {payout.number} to {payout.project} will be tried again: {failure.why}")
      if not is_retry { on_first_failure() }
      is_retry = true
      if not delays.wait(at_least: failure.retry_after) { return none }
      continue
    }
  }
}

// The permits are given back between tries, so that a payout that's stuck holds up no other.
fn in_turn(is_retry: Bool, call: fn() -> Outcome fails Unanswered) -> Outcome {
  if not is_retry { return semaphore.with_permit(Calls, () => call()) }
  semaphore.with_permit(Retries, () => semaphore.with_permit(Calls, () => call()))
}

// The key isn't random, so it's the same even if the books are restored from a backup and the
// payout is opened again.
fn idempotency_key(books_id: Str, payout: Payout) -> Text {
  "{books_id}/{payout.project}/{payout.number}"
}

fn Service.try_once(self, key: Str, payout: Payout) -> Outcome fails Unanswered {
  body = json.encode(order_for(payout))
  call = web.Request { method: "POST", headers: [("idempotency-key", key)], body: :json(body) }
  sent = @api.send("/payouts", call)
  :response(response) = sent else fail Unanswered { why: sent.describe() }
  if not response.ok() {
    retry_after = response.retry_after(Clock.now(), limit: 1h) else 0s
    fail Unanswered { why: "the service answered {response.status}", retry_after }
  }

  answer = json.decode<Answer>(response.body) catch e {
    fail Unanswered { why: "the service's answer is neither paid nor refused: {e}" }
  }

  match answer {
    :paid(paid) => :paid(paid.reference)
    :refused(refused) => :refused(refused.reason)
  }
}

fn order_for(payout: Payout) -> Order {
  claim result.amount == payout.amount and result.fee == payout.terms.fee
  claim result.project == payout.project and result.number == payout.number
  claim result.destination == payout.destination
  claim result.statement.sources.size == payout.funds.by_source.size
  claim every source, amount in payout.funds.by_source {
    result.statement.sources.has(StatementLine { from: source, amount })
  }

  claim result.statement.sources.sum(line => line.amount.units)
    == (result.amount.units + result.fee.units) * 10_000 + result.statement.carried_forward.units

  sources = payout.funds.by_source.entry_list()
    .map(entry => StatementLine { from: entry.key, amount: entry.value })
  Order {
    project: payout.project,
    number: payout.number,
    destination: payout.destination,
    amount: payout.amount,
    fee: payout.terms.fee,
    statement: Statement { sources, carried_forward: payout.leftover() },
  }
}
