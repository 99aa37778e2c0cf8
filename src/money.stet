// Amounts of money, which are all in one currency, and percentages of them.

// What the books count in. It's finer than a cent, so that a small share of a small gift isn't
// rounded away.
pub type Money = Decimal(6)

// What goes in and out, which is whole cents.
pub type Cash = Decimal(2)

pub type Percent = Decimal(2)

pub const cent: Money = 0.01

// The most that one set of books can receive. It's a round number just under what Money can hold.
pub const capacity: Cash = 9_000_000_000_000

pub type Amount = Cash where 0 <= it <= capacity

pub fn from_cash(cash: Amount) -> Money {
  claim result.units == cash.units * 10_000

  Money.units(cash.units * cent.units)
}

// Leaves out any fraction of a cent.
pub fn whole_cents(amount: Money) -> Cash {
  require amount >= 0
  claim result.units * 10_000 <= amount.units < (result.units + 1) * 10_000

  Cash.units(amount.units / cent.units)
}

// Shows the cents, and further places only if they aren't zero.
pub fn text(amount: Money) -> Text {
  var digits = amount.text()
  for _ in 0..4 {
    if digits.ends_with("0") { _ = digits.pop() }
  }

  digits
}

test text {
  0         => "0.00"
  100       => "100.00"
  12.5      => "12.50"
  0.005     => "0.005"
  10.000001 => "10.000001"
}
