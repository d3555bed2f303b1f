// The record of the rounds of payments from the general fund.
import json { Json }
import time { Date }
import ./money { Amount, Usd }
import ./scheme { Class }

// A rate is counted in millionths, which are steps of 0.0001%.
pub const full_rate = 1_000_000
pub type Rate = Int where 0 <= it <= full_rate

// How far a round reaches: all of the classes above `class`, and `rate` of that one.
pub data Line { class: Class, rate: Rate }

// One row of a schedule. `total` is all that they had been paid, with this payment. `waiting` is a
// payment that was put off for being under the round's least payment.
//
// Only `payee` and `came_with` can change. `payee` is the key of the creditor whom the row belongs
// to today, or none once someone who was never paid has left the case. `came_with` is the number of
// the claim that brought it to them, if one did.
pub data Payment {
  payee: Text?,
  came_with: Int? = none,
  name: Text,
  numbers: List<Int>,
  amount: Amount,
  total: Usd,
  reserve: Amount,
  waiting: Amount = 0,
}

// Most rows have nothing waiting, and the browser has little room.
Payment is Json { omits_defaults = true }

// A `least_payment` of zero is the same as having none.
pub data Round {
  date: Date,
  amount: Amount,
  line: Line,
  payments: List<Payment>,
  least_payment: Amount = 0,
}
  where payments.sum(it => i128(it.amount.units) + it.reserve.units + it.waiting.units)
      <= amount.units
    and payments.all(it => it.waiting == 0 or (it.waiting < least_payment and it.amount == 0))

Round is Json

pub fn Round.paid(self) -> Usd { @payments.sum(it => it.amount) }

pub fn Round.reserve(self) -> Usd { @payments.sum(it => it.reserve) }

pub fn Round.waiting(self) -> Usd { @payments.sum(it => it.waiting) }

// Money that waits is part of this.
pub fn Round.remainder(self) -> Usd {
  claim result >= @waiting() >= 0 and @paid() + @reserve() + result == @amount

  @amount - @paid() - @reserve()
}

pub fn Round.paid_to(self, creditor: Str) -> Usd {
  claim result.units == cents_in(@payments, creditor)

  @payments.sum(it => if it.payee == some(creditor) { it.amount } else { 0 })
}

pub fn Round.held_for(self, creditor: Str) -> Usd {
  claim result.units == cents_held(@payments, creditor)

  @payments.sum(it => if it.payee == some(creditor) { it.reserve } else { 0 })
}

// There can be several, if claims have moved since the round.
pub fn Round.waiting_for(self, creditor: Str) -> List<Usd> {
  claim result.sum(it => it.units) == cents_waiting(@payments, creditor)
  claim every it in result { 0 < it < @least_payment }

  @payments.filter(it => it.payee == some(creditor) and it.waiting > 0).map(it => it.waiting)
}

pub fn total_paid(rounds: [Round]) -> Usd {
  claim result.units == cents_in_all(rounds)

  rounds.sum(it => it.paid())
}

pub fn paid_to(rounds: [Round], creditor: Str) -> Usd {
  claim result.units == cents_paid(rounds, creditor)

  rounds.sum(it => it.paid_to(creditor))
}

// Returns `paid_to` for everyone at once. Anyone who's missing has had nothing.
pub fn paid_to_each(rounds: [Round]) -> Map<Text, Usd> {
  claim every key: Text { (result.get(key) else 0).units == cents_paid(rounds, key) }

  var totals = Map<Text, Usd>()
  for at, round in rounds {
    for row, it in round.payments {
      invariant every key: Text {
        (totals.get(key) else 0).units
          == cents_paid(rounds[..at], key) + cents_in(round.payments[..row], key)
      }

      if it.payee is some(creditor) { totals.get_or_insert(creditor, 0) += it.amount }
    }
  }

  totals
}

// Returns the same rounds, with whatever belonged to one creditor belonging to another.
pub fn handed_over(rounds: [Round], from: Text, to: Text?) -> List<Round> {
  claim keeps_record(rounds, result) and hands_over(rounds, result, from, to)
  claim changes_payees(rounds, result, from, to)

  var changed = List<Round>()
  for at, round in rounds {
    invariant keeps_record(rounds[..at], changed) and hands_over(rounds[..at], changed, from, to)

    changed.push(round.handed_over(from, to))
  }

  changed
}

fn Round.handed_over(self, from: Text, to: Text?) -> Round {
  claim is_same_record(self, result)
  claim result.payments.sum(it => it.amount.units) == @payments.sum(it => it.amount.units)
  claim every key: Text {
    cents_in(result.payments, key)
      == (if key == from { 0 } else { cents_in(@payments, key) })
        + if some(key) == to { cents_in(@payments, from) } else { 0 }
  }

  Round {
    ..self,
    payments: @payments.map(it => if it.payee == from { Payment { ..it, payee: to } } else { it }),
  }
}

// A claim goes to another creditor. `is_last` says that its old one has no other.
pub data Move { number: Int, from: Text, to: Text, is_last: Bool }

// Returns the same rounds, with whatever goes with the claim belonging to its new creditor.
pub fn after_move(rounds: [Round], move: Move) -> List<Round> {
  claim keeps_record(rounds, result) and follows_move(rounds, result, move)
  claim if move.is_last { hands_over(rounds, result, move.from, move.to) }

  rounds.map(round => Round { ..round, payments: round.payments.map(it => it.after_move(move)) })
}

fn Payment.after_move(self, move: Move) -> Payment {
  is_tied = @came_with == move.number
  if @payee == move.from and (move.is_last or is_tied) {
    return Payment { ..self, payee: move.to, came_with: move.number }
  }

  // An edited file could tie anyone's payment to the claim.
  if is_tied { Payment { ..self, came_with: none } } else { self }
}

pub spec fn cents_in(payments: [Payment], creditor: Text) -> Int {
  payments.sum(it => if it.payee == some(creditor) { it.amount.units } else { 0 })
}

pub spec fn cents_held(payments: [Payment], creditor: Text) -> Int {
  payments.sum(it => if it.payee == some(creditor) { it.reserve.units } else { 0 })
}

pub spec fn cents_waiting(payments: [Payment], creditor: Text) -> Int {
  payments.sum(it => if it.payee == some(creditor) { it.waiting.units } else { 0 })
}

pub spec fn cents_paid(rounds: [Round], creditor: Text) -> Int {
  rounds.sum(it => cents_in(it.payments, creditor))
}

pub spec fn cents_in_all(rounds: [Round]) -> Int {
  rounds.sum(round => round.payments.sum(it => it.amount.units))
}

// The rounds are as they were recorded, apart from whom their payments now belong to.
pub spec fn keeps_record(before: [Round], after: [Round]) -> Bool {
  after.size == before.size
    and cents_in_all(after) == cents_in_all(before)
    and every i in 0..before.size { is_same_record(before[i], after[i]) }
}

spec fn is_same_record(before: Round, after: Round) -> Bool {
  (after.date, after.amount, after.line) == (before.date, before.amount, before.line)
    and after.least_payment == before.least_payment
    and after.payments.size == before.payments.size
    and every i in 0..before.payments.size {
      now = after.payments[i]
      now == Payment { ..before.payments[i], payee: now.payee, came_with: now.came_with }
    }
}

// Each row of a schedule that belonged to `from` belongs to `to`, and no other has moved.
pub spec fn changes_payees(before: [Round], after: [Round], from: Text, to: Text?) -> Bool {
  after.size == before.size and every i in 0..before.size {
    after[i].payments.size == before[i].payments.size and every j in 0..before[i].payments.size {
      was = before[i].payments[j]
      after[i].payments[j] == if was.payee == from { Payment { ..was, payee: to } } else { was }
    }
  }
}

// A last claim takes all of its creditor's rows, and any other takes just those that came with it.
// No other row changes hands, and just those that go are marked as having come with it.
pub spec fn follows_move(before: [Round], after: [Round], move: Move) -> Bool {
  after.size == before.size and every i in 0..before.size {
    after[i].payments.size == before[i].payments.size and every j in 0..before[i].payments.size {
      (was, now) = (before[i].payments[j], after[i].payments[j])
      goes = was.payee == move.from and (move.is_last or was.came_with == move.number)
      now.payee == (if goes { some(move.to) } else { was.payee })
        and (now.came_with == move.number) == goes
        and (goes or was.came_with == move.number or now.came_with == was.came_with)
    }
  }
}

// All that `from` had been paid now counts as paid to `to`, and nobody else's total has changed.
pub spec fn hands_over(before: [Round], after: [Round], from: Text, to: Text?) -> Bool {
  every key: Text {
    kept = if key == from { 0 } else { cents_paid(before, key) }
    cents_paid(after, key) == kept + if some(key) == to { cents_paid(before, from) } else { 0 }
  }
}
