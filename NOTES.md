# Notes

## Open questions about the spec

- **When has a gift "arrived"?** We go by its place in the input, and records carry no dates. So a
  change of percentages can't be backdated, and a gift that reaches the worker late follows the
  percentages that it finds there.
- **Who gets money in a loop where nobody keeps anything?** If every project in a loop passes on
  100%, and none of it leaves the loop, the percentages give no answer. We let the first of those
  projects that the money reaches keep it.
- **What about a loop that hardly leaks?** Money that's still moving after 100,000 hops stays with
  the project that it has reached, even if it's more than a small remainder.
- **How far back does a statement go?** It names the donors who gave to the project itself, and the
  projects that passed money to it. Gifts are combined before they're passed on, so it doesn't name
  those projects' donors.
- **What is the payout service?** The spec names none, so README.md defines a small HTTP one. "Never
  paid twice" relies on the service remembering each idempotency key for good.
- **Who bears the fee?** The project that's paid. It's a flat amount for each payout.

## Rules that must always hold

1. Every cent received is paid, being paid, waiting or listed as a fee.
2. My gift is counted once, and follows the percentages in force when it arrived.
3. Loops never make money or circulate forever.
4. A retried payout is never paid twice, even after a crash.
5. A payout is only made when the amount justifies the fee.
6. A project that can't be paid keeps its money, and holds up nobody else.
7. Every payout has a statement of where its money came from, and the statement adds up.
