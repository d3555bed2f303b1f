// The record of the rounds of payments from the general fund.
import json { Json }
import time { Date }
import ./money { Amount, Usd }
import ./scheme { Class }

// A rate is counted in millionths, which are steps of 0.0001%.
pub const full_rate = 1_000_000
pub type Rate = Int where 0 <= it <= full_rate

// How far a round reaches: all of the classes above `class`, and `rate` of that one.
pub data Line { class: Class, rate: Rate }

// One row of a schedule. `total` is all that they had been paid, with this payment. `payee` is the
// key of the creditor whom it belongs to today, and is the only thing in a round that can change.
// It's none once someone who only had money held has left the case.
pub data Payment {
  payee: Text?,
  name: Text,
  numbers: List<Int>,
  amount: Amount,
  total: Usd,
  reserve: Amount,
}

pub data Round { date: Date, amount: Amount, line: Line, payments: List<Payment> }
  where payments.sum(it => i128(it.amount.units) + it.reserve.units) <= amount.units

Round is Json

pub fn Round.paid(self) -> Usd { @payments.sum(it => it.amount) }

pub fn Round.reserve(self) -> Usd { @payments.sum(it => it.reserve) }

pub fn Round.remainder(self) -> Usd {
  claim result >= 0 and @paid() + @reserve() + result == @amount

  @amount - @paid() - @reserve()
}

pub fn Round.paid_to(self, creditor: Str) -> Usd {
  @payments.sum(it => if it.payee == some(creditor) { it.amount } else { 0 })
}

pub fn Round.held_for(self, creditor: Str) -> Usd {
  @payments.sum(it => if it.payee == some(creditor) { it.reserve } else { 0 })
}

pub fn total_paid(rounds: [Round]) -> Usd { rounds.sum(it => it.paid()) }

pub fn paid_to(rounds: [Round], creditor: Str) -> Usd { rounds.sum(it => it.paid_to(creditor)) }

// Returns `paid_to` for everyone at once. Anyone who's missing has had nothing.
pub fn paid_to_each(rounds: [Round]) -> Map<Text, Usd> {
  var totals = Map<Text, Usd>()
  for round in rounds {
    for it in round.payments {
      if it.payee is some(creditor) { totals.get_or_insert(creditor, 0) += it.amount }
    }
  }

  totals
}

// Returns the same rounds, with whatever belonged to one creditor belonging to another.
pub fn handed_over(rounds: [Round], from: Text, to: Text?) -> List<Round> {
  rounds.map(round => Round {
    ..round,
    payments: round.payments.map(it => if it.payee == from {
      Payment { ..it, payee: to }
    } else {
      it
    }),
  })
}
