// Money that remembers where it came from.
import bytes { Bytes }
import json { Json }
import ./money { Money }
import ./records { Name }

// `carried_over` is the fraction of a cent that a project's last payout left behind.
pub type Source = donor(Text) | anonymous | project(Name) | carried_over
pub Source is Json

pub type Funds { pub readonly total: Money, pub readonly by_source: Map<Source, Money> }
  claim @total == @by_source.values().sum()
  claim @total >= 0 and every _, amount in @by_source { amount > 0 }

pub Funds is Bytes

pub fn Funds.new() -> Funds { Funds { total: 0, by_source: Map() } }

pub fn Funds.from(self, source: Source) -> Money { @by_source.get(source) else 0 }

pub fn Funds.add(edit self, source: Source, amount: Money) {
  require amount >= 0
  claim @total == old @total + amount
  claim @from(source) == (old self).from(source) + amount
  claim every other: Source { other == source or @from(other) == (old self).from(other) }

  if amount == 0 { return }
  @by_source.get_or_insert(source, 0) += amount
  @total += amount
}

pub fn Funds.add_all(edit self, more: Funds) {
  claim @total == old @total + more.total
  claim every source: Source {
    @from(source).units == (old self).from(source).units + more.from(source).units
  }

  for source, amount in more.by_source {
    invariant @total.units + _rest.entry_list().sum(each => each.value.units)
      == old @total.units + more.total.units
    invariant every each: Source {
      @from(each).units
        == (old self).from(each).units + (if _rest.has(each) { 0 } else { more.from(each).units })
    }

    @add(source, amount)
  }
}

test "money from one source is listed once" {
  var funds = Funds.new()
  funds.add(:donor("Ann"), 5)
  funds.add(:project("curl"), 0.5)
  funds.add(:anonymous, 0)
  funds.add_all(copy funds)
  expect funds.total == 11 and funds.by_source.size == 2
  expect funds.from(:donor("Ann")) == 10 and funds.from(:project("curl")) == 1
}
