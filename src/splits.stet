// How one project divides the money that reaches it.
import bytes { Bytes }
import ./money { Money, Percent }
import ./records { Name, Shares }

// A project's choice, when it passes something on. The weights are hundredths of a percent.
pub type Split {
  pub readonly recipients: List<Name>,
  pub readonly weights: List<Int>,
  pub readonly total: Percent,
}
  claim @weights.size == @recipients.size and every weight in @weights { weight > 0 }
  claim @total.units == @weights.sum() and 0 < @total <= 100

pub Split is Bytes

// Returns none if the project keeps everything. Recipients are sorted, so that rounding doesn't
// depend on the order in which they were written.
pub fn Split.of(shares: Shares) -> Split? {
  claim (result is none) == shares.is_empty()
  claim if result is some(split) {
    split.recipients.size == shares.size and every at, recipient in split.recipients {
      shares.get(recipient)?.units == split.weights[at]
    }
  }

  claim if result is some(split) {
    every recipient, _ in shares { split.recipients.has(recipient) }
  }

  if shares.is_empty() { return none }
  entries = shares.entry_list().sorted_by(entry => entry.key)
  weights = entries.map(entry => entry.value.units)
  Split {
    recipients: entries.map(entry => entry.key),
    weights,
    total: Percent.units(weights.sum()),
  }
}

// The part of an amount that the project passes on, rounded down.
pub fn Split.passed_on(self, amount: Money) -> Money {
  require amount >= 0
  claim result.units == amount.units * @weights.sum() / 100_00
  claim 0 <= result <= amount

  amount.mul_div(@total.units, 100_00, :down) else never
}

// Divides what's passed on into a part for each recipient.
pub fn Split.divide(self, amount: Money) -> List<Money> {
  require amount >= 0
  claim result.size == @recipients.size and result.sum() == amount
  claim every part in result { part >= 0 }

  // Each part is less than a millionth from its exact share.
  claim every i, part in result {
    (part.units * @total.units - amount.units * @weights[i]).abs() < @total.units
  }

  amount.split_by_weights(@weights) else panic("a Split's weights are positive")
}

test "what's passed on is divided with nothing left over" {
  split = Split.of(Map.of_pairs([("zlib", 20), ("ssl", 10)])) else panic("it has shares")
  expect split.recipients == ["ssl", "zlib"]
  expect split.passed_on(10) == 3 and split.passed_on(0.000009) == 0.000002
  expect split.divide(1) == [0.333333, 0.666667]
}
