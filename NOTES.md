# Notes

## Open questions about the spec

- **When has a gift "arrived"?** We go by its place in the input, and records carry no dates. So a
  change of percentages can't be backdated, and a gift that reaches the worker late follows the
  percentages that it finds there.
- **Who gets money in a loop where nobody keeps anything?** If every project in a loop passes on
  100%, and none of it leaves the loop, the percentages give no answer. We let the first of those
  projects that the money reaches keep it.
- **What about a loop that hardly leaks?** Money that's still moving after 100,000 hops stays with
  the project that it has reached, even if it's more than a small remainder. In a ring of ten that
  lets out 0.01%, that's 367.86 of a gift of 1,000, for a project that chose to keep nothing. And
  everyone waits while it's spread: 28 s for a gift of 100,000 to a project that passes 99.99% to
  itself and the rest into a web of 2,000. Should such choices be refused, or loops be solved
  exactly? That would need a new kind of entry.
- **How far back does a statement go?** It names the donors who gave to the project itself, and the
  projects that passed money to it. Gifts are combined before they're passed on, so it doesn't name
  those projects' donors.
- **What is the payout service?** The spec names none, so README.md defines a small HTTP one. "Never
  paid twice" relies on the service remembering each idempotency key for good.
- **Who can give up on a payout?** Only the service, by refusing it. There's no command to cancel one,
  since it may have been made. One that the service never answers for stays "being paid", as does one
  that's opened again for another amount after the books are restored from an old backup. That
  project is then never paid again, since its later money waits behind it. Should an operator be able
  to settle a payout by hand, after asking the service?
- **How large a statement will the service take?** It lists every donor, and neither their number nor
  a name's length has a limit. 20,000 donors make over 1 MB. A service that answers 413 leaves that
  payout stuck, as above. We could limit names, or send the statement separately.
- **Should withdrawn details stop a payout that's under way?** They don't, since it may have been
  made. So one that's opened during an outage goes to the old destination when the service is back,
  even if that account has been reported stolen.
- **Should a journal that has gone back stop the worker?** If it ends at an earlier whole line, it
  may be a backup that was restored on purpose, so we only warn. And without a checkpoint, or in the
  hour or so of lines since the last one, a lost end can't be told from a crash at all.
- **How long may calls that hang delay another project?** Nothing tells us that a call will hang
  until it's tried, and we keep to `--calls`. So a payout waits for the first tries that are ahead of
  it, and its own retries wait for other retries: 96 calls that hang take 12 minutes with the default
  options. It's delayed, but every run sends it.
- **Who bears the fee?** The project that's paid. It's a flat amount for each payout.

## Rules that must always hold

1. Every cent received is paid, being paid, waiting or listed as a fee.
2. My gift is counted once, and follows the percentages in force when it arrived.
3. Loops never make money or circulate forever.
4. A retried payout is never paid twice, even after a crash.
5. A payout is only made when the amount justifies the fee.
6. A project that can't be paid keeps its money, and holds up nobody else.
7. Every payout has a statement of where its money came from, and the statement adds up.

The journal is replayed through the spreading code. So a change to its arithmetic needs a new kind of
entry, or it would change the amounts in books that already exist.

## Other rules

- There's one currency, which isn't named. One set of books can receive 9 trillion in all.
- Ids and project names are 1 to 200 printable ASCII characters with no spaces, and case matters. All
  three kinds of record share one set of ids.
- Projects aren't registered. Money for a name that nobody has given details for just waits.
- A record with an unknown field is refused, and blank lines are skipped.
- A refused line doesn't stop the ones after it. So after a refused choice, gifts go on following the
  earlier one.
- A choice with empty `passes` keeps everything. A project may name itself.
- Details with a null or missing destination withdraw the earlier ones.
- A remainder is less than a hundredth of a cent that a project still has to pass on when spreading
  ends. It goes one last hop, and the recipients keep it.
- A payout takes all of a project's whole cents. The fraction is carried into its next statement.
- A project has one payout under way at most. When that settles, the next is opened at once if it's
  due.
- "Being paid" includes the payout's fee, which is listed as a fee only once the payout is made.
- A payout that's under way keeps its destination and its fee, even if new details or options come.
- A refused payout costs no fee. Its money waits until the project sends details again, unless its
  latest ones already name another destination.
- Retries start after about a second and slow to one in five minutes. A Retry-After is obeyed for up
  to an hour. It applies to that payout alone, and a new run doesn't remember it.
- Retries use all but one of the `--calls`, which leaves one for new payouts. With `--calls 1`, a new
  payout waits for one retry at most.
- A run tries every payout at least once before its `--patience` starts to count. So if every call
  hangs, it takes one `--timeout` longer for each `--calls` payouts.
- A statement adds up each donor's gifts, by name, and shows the part that the project kept. Those
  names are sent to the payout service whole, and `statements` prints their first 250 bytes.
- If lines were refused and payouts are left too, the exit code is 1.
- Only `init` makes books, so a mistyped folder can't lead to a feed being paid again. Only one worker
  uses them at a time, and only their owner can read them.
- A last line of the journal that a crash cut short is dropped, since nothing in it was acknowledged
  or sent. Any other damage stops every command, and the file is left as it is. That includes a cut
  in a line that the checkpoint shows was once whole. Deleting the checkpoint accepts that loss.
- A journal that ends with a whole line, but has fewer lines than the checkpoint saw, is taken for a
  restored backup. It's used, with a warning on standard error.
