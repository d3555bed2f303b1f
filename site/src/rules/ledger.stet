// The record of the rounds of payments from the general fund.
import json { Json }
import time { Date }
import ./money { Amount, Usd }
import ./scheme { Class }

// A rate is counted in millionths, which are steps of 0.0001%.
pub const full_rate = 1_000_000
pub type Rate = Int where 0 <= it <= full_rate

// How far a round reaches: all of the classes above `class`, and `rate` of that one.
pub data Line { class: Class, rate: Rate }

// One row of a schedule. `total` is all that they had been paid, with this payment. `waiting` is a
// payment that was put off for being under the round's least payment.
//
// Only `payee` and `came_with` can change, as transfer.stet says. `payee` is the key of the
// creditor whom the row belongs to today, or none once someone who was never paid has left the
// case. `came_with` is the number of the claim that brought it to them, if one did.
pub data Payment {
  payee: Text?,
  came_with: Int? = none,
  name: Text,
  numbers: List<Int>,
  amount: Amount,
  total: Usd,
  reserve: Amount,
  waiting: Amount = 0,
}

// Most rows have nothing waiting, and the browser has little room.
Payment is Json { omits_defaults = true }

// A `least_payment` of zero is the same as having none.
pub data Round {
  date: Date,
  amount: Amount,
  line: Line,
  payments: List<Payment>,
  least_payment: Amount = 0,
}
  where payments.sum(it => i128(it.amount.units) + it.reserve.units + it.waiting.units)
      <= amount.units
    and payments.all(it => it.waiting == 0 or (it.waiting < least_payment and it.amount == 0))

Round is Json

pub fn Round.paid(self) -> Usd { @payments.sum(it => it.amount) }

pub fn Round.reserve(self) -> Usd { @payments.sum(it => it.reserve) }

pub fn Round.waiting(self) -> Usd { @payments.sum(it => it.waiting) }

// Money that waits is part of this.
pub fn Round.remainder(self) -> Usd {
  claim result >= @waiting() >= 0 and @paid() + @reserve() + result == @amount

  @amount - @paid() - @reserve()
}

pub fn Round.paid_to(self, creditor: Str) -> Usd {
  claim result.units == cents_in(@payments, creditor)

  @payments.sum(it => if it.payee == some(creditor) { it.amount } else { 0 })
}

pub fn Round.held_for(self, creditor: Str) -> Usd {
  claim result.units == cents_held(@payments, creditor)

  @payments.sum(it => if it.payee == some(creditor) { it.reserve } else { 0 })
}

// There can be several, if claims have moved since the round.
pub fn Round.waiting_for(self, creditor: Str) -> List<Usd> {
  claim result.sum(it => it.units) == cents_waiting(@payments, creditor)
  claim every it in result { 0 < it < @least_payment }

  @payments.filter(it => it.payee == some(creditor) and it.waiting > 0).map(it => it.waiting)
}

pub fn total_paid(rounds: [Round]) -> Usd {
  claim result.units == cents_in_all(rounds)

  rounds.sum(it => it.paid())
}

pub fn paid_to(rounds: [Round], creditor: Str) -> Usd {
  claim result.units == cents_paid(rounds, creditor)

  rounds.sum(it => it.paid_to(creditor))
}

// Returns `paid_to` for everyone at once. Anyone who's missing has had nothing.
pub fn paid_to_each(rounds: [Round]) -> Map<Text, Usd> {
  claim every key: Text { (result.get(key) else 0).units == cents_paid(rounds, key) }

  var totals = Map<Text, Usd>()
  for at, round in rounds {
    for row, it in round.payments {
      invariant every key: Text {
        (totals.get(key) else 0).units
          == cents_paid(rounds[..at], key) + cents_in(round.payments[..row], key)
      }

      if it.payee is some(creditor) { totals.get_or_insert(creditor, 0) += it.amount }
    }
  }

  totals
}

pub spec fn cents_in(payments: [Payment], creditor: Text) -> Int {
  payments.sum(it => if it.payee == some(creditor) { it.amount.units } else { 0 })
}

pub spec fn cents_held(payments: [Payment], creditor: Text) -> Int {
  payments.sum(it => if it.payee == some(creditor) { it.reserve.units } else { 0 })
}

pub spec fn cents_waiting(payments: [Payment], creditor: Text) -> Int {
  payments.sum(it => if it.payee == some(creditor) { it.waiting.units } else { 0 })
}

pub spec fn cents_paid(rounds: [Round], creditor: Text) -> Int {
  rounds.sum(it => cents_in(it.payments, creditor))
}

pub spec fn cents_in_all(rounds: [Round]) -> Int {
  rounds.sum(round => round.payments.sum(it => it.amount.units))
}

// The rounds are as they were recorded, apart from whom their payments now belong to.
pub spec fn keeps_record(before: [Round], after: [Round]) -> Bool {
  after.size == before.size
    and cents_in_all(after) == cents_in_all(before)
    and every i in 0..before.size { is_same_record(before[i], after[i]) }
}

spec fn is_same_record(before: Round, after: Round) -> Bool {
  (after.date, after.amount, after.line) == (before.date, before.amount, before.line)
    and after.least_payment == before.least_payment
    and after.payments.size == before.payments.size
    and every i in 0..before.payments.size {
      now = after.payments[i]
      now == Payment { ..before.payments[i], payee: now.payee, came_with: now.came_with }
    }
}
