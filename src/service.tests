import ./funds { Funds }
import ./payouts { Terms }

const paid = `{"status":"paid","reference":"tr_1"}`

fn payout_to(project: Str, number: Int) -> Payout {
  var waiting = Funds.new()
  waiting.add(:donor("Ann"), 15)
  waiting.add(:project("app"), 5.004)
  terms = Terms { fee: 0.25, max_fee_percent: 2 }
  Payout.of(project, number, Moment.epoch(), "bank-1", terms, waiting) else panic("it's due")
}

// Sends one payout to a service that gives these replies in turn.
fn send_to(edit http: web.FakeHttp) -> Outcome? {
  service = Service { api: web.Client { site: web.site("https://payouts.example") } }
  with Http = edit http, Calls = semaphore.Semaphore.new(1), Retries = semaphore.Semaphore.new(1) {
    service.send("books", payout_to("curl", 3), () => {})
  }
}

test "a payout is sent with its statement" {
  var http = web.FakeHttp { replies: [web.reply(201, paid)] }
  expect send_to(edit http) == :paid("tr_1")
  expect http.sent[0].header("idempotency-key") == "books/curl/3"
  expect http.sent[0].body.utf8_lossy()
    == `{"project":"curl","number":3,"destination":"bank-1","amount":19.75,"fee":0.25,`
      + `"statement":{"sources":[{"from":{"donor":"Ann"},"amount":15.000000},`
      + `{"from":{"project":"app"},"amount":5.004000}],"carried_forward":0.004000}}`
}

test "no two payouts share a key, even if their projects' names look like parts of one" {
  var keys = Set<Text>()
  for books_id in ["books-1", "books-2"] {
    for project in ["a", "A", "a1", "a/", "a/1", "/a"] {
      for number in [1, 11] {
        expect keys.add(idempotency_key(books_id, payout_to(project, number)))
      }
    }
  }
}

test "a refusal is final" {
  var http = web.FakeHttp { replies: [web.reply(200, `{"status":"refused","reason":"closed"}`)] }
  expect send_to(edit http) == :refused("closed")
}

test "after any other reply, the same request is sent again" {
  unclear = each(
    web.reply(500, paid),
    web.reply(401),
    web.reply(409),
    web.reply(403, `{"status":"refused","reason":"said a gateway"}`),
    web.reply(202, `{"status":"pending"}`),
    web.reply(200, "<html>"),
  )
  var http = web.FakeHttp { replies: [unclear, web.reply(200, paid)] }
  expect send_to(edit http) == :paid("tr_1")
  expect http.sent.size == 2 and http.sent[0].body == http.sent[1].body
  expect http.sent[1].header("idempotency-key") == "books/curl/3"
}

test "a Retry-After is obeyed, for up to an hour" {
  (asked, expected) = each(("2", 2s), ("900", 15m), ("3600", 1h), ("86400", 1h))
  busy = web.reply(each(429, 503), headers: [("retry-after", asked)])
  var http = web.FakeHttp { replies: [busy, web.reply(200, paid)] }
  began = Clock.monotonic()
  expect send_to(edit http) == :paid("tr_1")
  expect expected <= Clock.monotonic() - began < expected + 1s
}

test "a Retry-After that's zero, past or unreadable leaves the usual delay" {
  asked = each("0", "-5", "Thu, 01 Jan 1970 00:00:00 GMT", "soon")
  busy = web.reply(429, headers: [("retry-after", asked)])
  var http = web.FakeHttp { replies: [busy, web.reply(200, paid)] }
  began = Clock.monotonic()
  expect send_to(edit http) == :paid("tr_1")
  expect 0.5s <= Clock.monotonic() - began <= 1s
}
