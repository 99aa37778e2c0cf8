// Spreads gifts from project to project, a hop at a time.
import ./funds { Funds, Source }
import ./loops { Loops }
import ./money { Money }
import ./records { Gift, Name }
import ./splits { Split }

// A project with less than this to pass on holds it as a remainder, until more joins it. At the
// end, each remainder goes one last hop, and stays there.
const smallest_passed: Money = 0.0001

// A loop that hardly leaks could take longer to drain than anyone would wait. So whatever is still
// moving after this many hops stays with the project that it has reached.
const max_hops = 100_000

// The projects that pass something on.
pub type Splits = Map<Name, Split>

// Returns what each project ends up with. The journal is replayed through this function, so it has
// to go on giving the same answers.
pub fn spread(gifts: [Gift], splits: Splits, hops: Int = max_hops) -> Map<Name, Funds> {
  require hops >= 1
  claim result.values().sum(funds => funds.total.units) == given(gifts)
  claim terminates

  var flow = Flow {}
  for at, gift in gifts {
    invariant flow.total() == given(gifts[..at])

    source: Source = if gift.donor is some(donor) { :donor(donor) } else { :anonymous }
    flow.loops.search(gift.project, splits)
    flow.receive(gift.project, source, money.from_cash(gift.amount), splits.get(gift.project))
  }

  for _ in 1..hops {
    invariant flow.total() == given(gifts)

    if flow.leaving.is_empty() { break }
    flow.hop(splits)
  }

  flow.pass_all(replace(edit flow.leaving, Map()), splits, onward: Map())
  flow.pass_all(replace(edit flow.remainders, Map()), splits, onward: Map())
  flow.kept
}

// The gifts' total, in Money's units.
pub spec fn given(gifts: [Gift]) -> Int { gifts.sum(gift => gift.amount.units * 10_000) }

// What each project is to pass on, combined from all of its sources.
type Pots = Map<Name, Money>

spec fn in_pots(pots: Pots) -> Int { pots.values().sum(amount => amount.units) }

type Flow {
  loops: Loops = Loops(),
  kept: Map<Name, Funds> = Map(),
  leaving: Pots = Map(),
  remainders: Pots = Map(),
}

spec fn Flow.total(self) -> Int {
  @kept.values().sum(funds => funds.total.units) + in_pots(@leaving) + in_pots(@remainders)
}

spec fn Flow.kept_from(self, project: Name, source: Source) -> Int {
  if @kept.get(project) is some(funds) { funds.from(source).units } else { 0 }
}

spec fn Flow.leaving_from(self, project: Name) -> Int { @leaving.get(project)?.units else 0 }

fn Flow.receive(edit self, project: Name, source: Source, amount: Money, split: read Split?) {
  require amount >= 0
  claim @total() == (old self).total() + amount.units
  claim if split is none { identical(@leaving, old @leaving) }

  // The project keeps what its percentages leave, under the money's source. No other is touched.
  spec share = if split is some(chosen) and not (old @loops).closed.has(project) {
    amount.units * chosen.weights.sum() / 100_00
  } else {
    0
  }

  claim every name: Name {
    @leaving_from(name) == (old self).leaving_from(name) + (if name == project { share } else { 0 })
  }

  claim every name: Name {
    every from: Source {
      @kept_from(name, from)
        == (old self).kept_from(name, from)
          + (if name == project and from == source { amount.units - share } else { 0 })
    }
  }

  // Money that entered a closed loop would circulate forever, so the first member keeps it.
  passed = if split is some(chosen) and not @loops.closed.has(project) {
    chosen.passed_on(amount)
  } else {
    0
  }

  if passed > 0 { @leaving.get_or_insert(project, 0) += passed }
  if passed < amount {
    @kept.get_or_insert_by(project, Funds.new).add(source, amount - passed)
  }
}

fn Flow.hop(edit self, splits: Splits) {
  claim @total() == (old self).total()

  var ready = Pots()
  pots = replace(edit @leaving, Map())
  for project, amount in pots {
    invariant @total() + in_pots(ready) + _rest.entry_list().sum(each => each.value.units)
      == (old self).total()

    combined = amount + (@remainders.swap_remove(project) else 0)
    edit place = if combined < smallest_passed { @remainders } else { ready }
    place.get_or_insert(project, 0) += combined
  }

  @pass_all(ready, splits, onward: splits)
}

// Moves each pot to its project's recipients, who pass it on as `onward` says.
fn Flow.pass_all(edit self, pots: Pots, splits: Splits, onward: Splits) {
  claim @total() == (old self).total() + in_pots(pots)
  claim if onward.is_empty() { identical(@leaving, old @leaving) }

  for project, amount in pots {
    split = splits.get(project) else panic("only a project with a Split passes money on")
    @pass_on(project, amount, split, onward)
  }
}

fn Flow.pass_on(edit self, project: Name, amount: Money, split: Split, onward: Splits) {
  claim @total() == (old self).total() + amount.units
  claim if onward.is_empty() { identical(@leaving, old @leaving) }

  // Each recipient in turn gets its own part, under the project's name.
  claim before Flow.receive(_, to, from, part, _) {
    to == split.recipients[Flow.receive.calls.size]
      and part == split.divide(amount)[Flow.receive.calls.size]
      and from == :project(project)
  }

  source = Source.project(project)
  parts = split.divide(amount)
  for at, part in parts {
    invariant @total() == (old self).total() + parts[..at].sum(each => each.units)
    invariant Flow.receive.calls.size == at

    recipient = split.recipients[at]
    next = onward.get(recipient)
    if next?.total == 100 { @loops.search(recipient, onward) }  // Most are spared a second lookup.
    @receive(recipient, source, part, next)
  }
}
