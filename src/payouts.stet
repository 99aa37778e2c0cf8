// A payout, and when one is worth making.
import bytes { Bytes }
import json { Json }
import ./funds { Funds }
import ./money { Amount, Cash, Money }
import ./records { Name, Share, Words }

// The flat fee for a payout, and the largest percentage of a project's money that it may take.
pub data Terms is Json { fee: Amount, max_fee_percent: Share }

// What a project with this balance would be sent, or none if that isn't worth the fee.
pub fn Terms.worthwhile_amount(self, balance: Money) -> Cash? {
  require balance >= 0
  spec cents = balance.units / 10_000
  claim (result is not none)
    == (cents > @fee.units and @fee.units * 100_00 <= cents * @max_fee_percent.units)
  claim if result is some(amount) { amount > 0 and amount.units + @fee.units == cents }

  gross = money.whole_cents(balance)
  largest_fee = gross.mul_div(@max_fee_percent.units, 100_00, :down) else never
  if @fee < gross and @fee <= largest_fee { gross - @fee } else { none }
}

// A project's payouts are numbered from 1. `funds` is all that the project had when this one was
// opened, and so it's the payout's statement. Nothing can change a payout, so each try at sending
// it is the same.
pub type Payout {
  pub readonly project: Name,
  pub readonly number: Int,
  pub readonly opened_at: Moment,
  pub readonly destination: Words,
  pub readonly terms: Terms,
  pub readonly amount: Cash,
  pub readonly funds: Funds,
}
  // The statement's sources add up to the amount and the fee, and less than a cent more.
  claim @amount > 0 and @amount.units + @terms.fee.units == @funds.total.units / 10_000

  // The fee never takes more of the project's money than the terms allow.
  claim @terms.fee.units * 100_00
    <= (@amount.units + @terms.fee.units) * @terms.max_fee_percent.units

pub Payout is Bytes

// Returns none if the funds aren't worth the fee.
pub fn Payout.of(
  project: Name,
  number: Int,
  opened_at: Moment,
  destination: Words,
  terms: Terms,
  funds: Funds,
) -> Payout? {
  amount = try terms.worthwhile_amount(funds.total)
  Payout { project, number, opened_at, destination, terms, amount, funds }
}

// The fraction of a cent that can't be sent.
pub fn Payout.leftover(self) -> Money {
  claim result.units == @funds.total.units - (@amount.units + @terms.fee.units) * 10_000

  @funds.total % money.cent
}

// The service's final answer, with its reference for the payment or its reason for refusing.
pub type Outcome = paid(Text) | refused(Text)
pub Outcome is Json

test "a payout is worthwhile once the fee is a small enough part of it" {
  terms = Terms { fee: 0.25, max_fee_percent: 2 }
  expect terms.worthwhile_amount(12.499999) is none
  expect terms.worthwhile_amount(12.5) == 12.25 and terms.worthwhile_amount(12.519) == 12.26
}

test "a payout is never empty, whatever the terms" {
  expect Terms { fee: 0, max_fee_percent: 2 }.worthwhile_amount(0.009999) is none
  expect Terms { fee: 0, max_fee_percent: 2 }.worthwhile_amount(0.01) == 0.01
  expect Terms { fee: 1, max_fee_percent: 100 }.worthwhile_amount(1) is none
}
