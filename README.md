# Gifts Passed Upstream

`upstream` divides a stream of small gifts among software projects and the projects that they
support. It takes in records, spreads gifts and sends payouts all at the same time, and keeps its
books in a folder.

## Try it

Build it with `stet build`. Then, with a stand-in for the payout service:

    python3 demo/service.py 8400 &
    export PAYOUTS_URL=http://127.0.0.1:8400 PAYOUTS_TOKEN=demo

    tmp/main init tmp/books
    tmp/main run tmp/books --fee 0.25 < demo/records.jsonl
    tmp/main status tmp/books
    tmp/main statements tmp/books curl

The last two print:

    Received 75.00

    project   paid  being paid    waiting  fees
    app      38.48        0.00   0.009802  0.25
    curl     20.46        0.00   0.004283  0.25
    zlib      0.00        0.00  15.545915  0.00  needs payment details
    in all   58.94        0.00      15.56  0.50

    Payout 1 to curl at acct-curl, opened 2027-01-08
    Paid, with reference tr_2
    anonymous gifts        3.50
    passed on by app  17.214283
    fee                   -0.25
    carried forward   -0.004283
    payout                20.46

Gifts and payouts are whole cents. In between, the books count in millionths, so that a small share
of a small gift isn't rounded away.

## Records

`run` reads one JSON record from each line of standard input, for as long as that stays open.

| Record | Meaning |
|-|-|
| `{"type":"gift","id":"g1","project":"app","amount":60.00,"donor":"Ann"}` | A gift. Leave out the donor for an anonymous one. |
| `{"type":"choice","id":"c1","project":"app","passes":{"curl":40,"zlib":10}}` | The percentages that app passes on from now on, to two decimal places. It keeps the rest. |
| `{"type":"details","id":"d1","project":"app","destination":"acct-app"}` | Where to pay app. |

Each record gets a line on standard output: `recorded ID` once it's on the disk, `repeated ID` if it
was already, or `refused line N: why`. So it's always safe to send records again, and the worker can
be killed at any time.

## Payouts

There's a round every 10 minutes (`--every`), and one when the input ends. It spreads the gifts that
have arrived. Then it pays each project that has details, if the `--fee` is at most 2% of its
balance (`--max-fee-percent`). `run --help` lists the other options.

A payout is `POST $PAYOUTS_URL/payouts`, with the bearer token and an `Idempotency-Key` header:

    {"project":"curl","number":1,"destination":"acct-curl","amount":20.46,"fee":0.25,
     "statement":{"sources":[{"from":"anonymous","amount":3.500000},
       {"from":{"project":"app"},"amount":17.214283}],"carried_forward":0.004283}}

A source may also be `{"donor":"Ann"}` or `"carried_over"`. The service answers with a 2xx and
`{"status":"paid","reference":"…"}` or `{"status":"refused","reason":"…"}`. After anything else, the
same request is sent again until it does. **The service must act on each key only once, repeat its
answer whenever the key comes again, and reject a known key that has a different body.**

| Exit code | Meaning |
|-|-|
| 0 | Done. |
| 1 | Some lines were refused, or `statements` doesn't know the project. |
| 2 | It couldn't start or go on, as with a bad option, a full disk or a damaged journal. |
| 3 | The input ended, every payout had a try, and then none settled for 10 minutes (`--patience`). The next run goes on with them. |

In the folder, `journal` is the books. `checkpoint` makes starting quicker, and shows if the journal
has lost its end. It may be deleted. The books are held in memory. A million gifts among 2,000
projects, with loops throughout and 1,000 changes of percentages, took 40 s and under 1 GB, and
`status` then took under a second.

## What's proved

These hold for every input.

- **Every cent is somewhere.** The totals of paid, being paid, waiting and fees add up to what was
  received, which is the sum of the recorded gifts. Which of the four a cent is counted in is only
  tested, as is printing them.
- **A record counts once.** The books refuse one exactly when its id is in use or they're full, and
  they never forget one. Reading it from its line, and answering it, are only tested.
- **A gift follows the percentages that it found.** A project's percentages are those of its latest
  choice, and before a choice takes effect, the earlier gifts are spread by the old ones.
- **Spreading always ends, and hands out exactly what was given,** whatever loops there are.
- **A single hop is right.** Given a project's percentages, what it keeps and each recipient's part
  of the rest are within a millionth of what they say, and a part goes to its own recipient, under
  the sender's name. The exception is a closed loop, where the project keeps it all. How hops are
  put together is only tested, as are finding closed loops and when a remainder or a slow loop stops.
- **A payout is opened only to the project's latest details,** and never after they're withdrawn or
  a payout there was refused, until it sends details again. One that's already under way goes on.
- **The fee is justified.** An amount is found worthwhile exactly when it's more than the fee and
  the fee is within the limit. A payout is opened on the run's `--fee` and `--max-fee-percent`, and
  never breaks that limit. Reading the options is only tested.
- **A round leaves nobody owed.** After it, every gift is spread, and each project with details and
  a worthwhile balance has a payout under way, whatever state the others are in. That rounds happen,
  and that the payout then reaches the service, are only tested.
- **A statement adds up.** It lists exactly the payout's sources, and they add up to the payout, the
  fee and what's carried forward. An account keeps money under the source that it was credited with,
  even through a refused payout. That it's credited with the sources that spreading found is only
  tested, as are sending the statement and printing it.
- **A retry is the same payout.** The books never change or drop a payout once it's opened, or give
  two of a project's the same number. While one is being sent, each try is given the same payout and
  key, and no try follows an answer. Putting them in the request is only tested, as are reading the
  answer, entering it in the books, and that different payouts get different keys.
- **Saving comes first.** When a batch changes the books, the journal is synced before that batch is
  acknowledged or its payouts go to be sent. That the journal gets the right entries is only tested.

The proofs don't rule out a panic.

## What's checked at run time

- Overflow, and the limits on each record and option.
- Each journal line's checksum and number, and that a replayed payout comes to the amount that was
  saved. The checkpoint's own checksum, and that the journal still begins as it did.

## What's only tested

Besides the limits named above:

- That money ends with the right projects, under the right sources, after many hops and loops. It's
  compared with a model that doesn't round. Two more models check changes of percentages, and which
  payouts are sent through changes of details, refusals and restarts.
- That a payout is never paid twice, and an acknowledged gift never lost. The real `main` runs
  through simulated kills, power cuts, failing disks and lost replies, and test/kills.py kills the
  built program. It also relies on the service, which has only ever been a stand-in.
- That payouts which fail, hang or are told to come back later keep no other from being sent.
  test/stuck.py puts over 2,000 of them ahead of a good one.
- When retries are made, and when a run gives up.
- That spreading isn't slowed by projects that the gifts don't reach.
- That existing books replay as they did. Two journals from the first release pin the amounts, with
  slow and closed loops and a refusal, and the key and bytes of a payout that was left under way.
- The checkpoint, recovery from a torn journal, noticing one that's cut short, and who can read the
  books.
