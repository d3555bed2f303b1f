// Works out the next round of payments, or says why there can't be one.
import time { Date }
import ./case { Case, has_claim }
import ./dues {
  Stake, all_above, cents_above, cents_due, cents_to_hold, cents_to_pay, cents_to_send,
  cents_to_wait, claims_of, furthest_line, is_affordable, is_stake_in, passed_over, stakes_in,
  unrounded_cost, unrounded_due, would_pay_in_turn,
}
import ./estimate { Estimate, Outcome, estimate_case }
import ./ledger {
  Line, Payment, Round, cents_held, cents_in, cents_in_all, cents_paid, cents_waiting, total_paid,
}
import ./money { Amount, Usd }
import ./ranking { Ranked, rank }
import ./scheme { Class }
import ./standing { cents_from_fund, estimate_for }
import ./withdrawal { general_fund, withdrawal_adds_nothing }

part proposal_lemmas

// The most that the next round can share.
pub fn round_limit(case: Case) -> Usd {
  claim result.units
    == max(0, general_fund(case.with_disputes_withdrawn()) - cents_in_all(case.rounds))
  claim if result > 0 and estimate_case(case) returns estimate {
    result.units + cents_in_all(case.rounds) <= estimate.fund.units
  }

  proof withdrawal_adds_nothing(case)
  max(0, estimate_case(case.with_disputes_withdrawn()).fund - total_paid(case.rounds))
}

pub type Refusal =
  | before_filing(Date)
  | before_last_round(Date)
  | over_limit(Usd)
  | pays_nobody(reserve: Usd)
  | all_would_wait(largest: Usd)
  | out_of_turn(name: Text, waiting: Usd)

// A round that hasn't been recorded, with the case that it was worked out for.
pub type Proposal { pub readonly case: Case, pub readonly round: Round }
  claim every it in @round.payments { it.payee is some(key) and has_claim(@case.debts, key) }

pub fn propose(case: Case, date: Date, amount: Amount, least_payment: Amount = 0) -> Proposal
    fails Refusal {
  spec is_in_time = date >= case.details.scheme.filed_on
    and if case.rounds.last() is some(last) { date >= last.date }
  spec line = furthest_line(stakes_in(case), amount)
  spec pays_someone = any stake in stakes_in(case) { cents_to_send(stake, line, least_payment) > 0 }
  spec is_in_turn = least_payment == 0 or would_pay_in_turn(stakes_in(case), line, least_payment)

  claim succeeds == (is_in_time and amount <= round_limit(case) and pays_someone and is_in_turn)
  claim if succeeds {
    identical(result.case, case)
      and (result.round.date, result.round.amount, result.round.line) == (date, amount, line)
      and result.round.least_payment == least_payment
      and follows_line(result.round.payments, stakes_in(case), line, least_payment)
  }

  claim if succeeds and estimate_case(case) returns estimate {
    keeps_to_estimates(result.round.payments, case, estimate)
  }

  claim if succeeds { pays_in_turn(result.round.payments, stakes_in(case)) }

  filed_on = case.details.scheme.filed_on
  if date < filed_on { fail Refusal.before_filing(filed_on) }
  if case.rounds.last() is some(last) and date < last.date {
    fail Refusal.before_last_round(last.date)
  }

  limit = round_limit(case)
  if amount > limit { fail Refusal.over_limit(limit) }

  round = share_out(case, date, amount, least_payment)
  if round.paid() == 0 {
    largest = round.payments.map(it => it.waiting).max() else 0
    fail if largest > 0 {
      Refusal.all_would_wait(largest)
    } else {
      Refusal.pays_nobody(round.reserve())
    }
  }

  // Someone is paid, so the limit isn't zero, and the round is within the estimated fund.
  prove 0 < round.payments.sum(it => it.amount.units) <= amount.units
  prove if estimate_case(case) returns estimate {
    amount.units + cents_in_all(case.rounds) <= estimate.fund.units
  }

  Proposal { case, round }
}

// Compares a round with the one that would have been made with no least payment.
pub proof fn least_payment_only_delays(case: Case, date: Date, amount: Amount, least: Amount) {
  claim if propose(case, date, amount, least) returns chosen
      and propose(case, date, amount) returns plain {
    only_delays(chosen.round, plain.round, case, least)
  }

  prove every key, _ in case.creditors {
    any it in stakes_in(case) { it.creditor == key }
  }
}

spec fn only_delays(round: Round, plain: Round, case: Case, least: Amount) -> Bool {
  round.line == plain.line and every key, _ in case.creditors {
    (paid, waiting) = (cents_in(round.payments, key), cents_waiting(round.payments, key))
    whole = cents_in(plain.payments, key)

    // Nobody gets more, no cent is both paid and waiting, and only a whole small payment waits.
    paid <= whole
      and paid + waiting == whole
      and (waiting == 0 or (paid == 0 and whole < least.units))
      and cents_held(round.payments, key) == cents_held(plain.payments, key)
  }
}

// Each creditor has just the payment and the reserve that the line gives them, and the payment
// waits just if it's under the least payment.
pub spec fn follows_line(
  payments: [Payment],
  stakes: [Stake],
  line: Line,
  least_payment: Amount,
) -> Bool {
  every stake in stakes {
    cents_in(payments, stake.creditor) == cents_to_send(stake, line, least_payment)
      and cents_waiting(payments, stake.creditor) == cents_to_wait(stake, line, least_payment)
      and cents_held(payments, stake.creditor) == cents_to_hold(stake, line)
  }
}

// No payment takes a creditor beyond their estimate from the general fund.
pub spec fn keeps_to_estimates(payments: [Payment], case: Case, estimate: Estimate) -> Bool {
  every key, _ in case.creditors {
    payment = cents_in(payments, key)
    payment == 0 or cents_paid(case.rounds, key) + payment <= estimate_for(key, estimate)
  }
}

// Nothing is paid in a class until every higher class is paid, and reserved for, in full. A payment
// reaches a class if it takes its creditor past all that they have in higher ones.
pub spec fn pays_in_turn(payments: [Payment], stakes: [Stake]) -> Bool {
  every class: Class {
    every one in stakes {
      payment = cents_in(payments, one.creditor)
      if payment > 0 and one.had.units + payment > all_above(one.claims, class) {
        every other in stakes { is_covered_above(class, other, payments) }
      }
    }
  }
}

spec fn is_covered_above(class: Class, stake: Stake, payments: [Payment]) -> Bool {
  paid = stake.had.units + cents_in(payments, stake.creditor)
  paid >= all_above(stake.claims, class)
    and paid + cents_held(payments, stake.creditor) >= all_above(stake.if_withdrawn, class)
}

fn share_out(case: Case, date: Date, amount: Amount, least_payment: Amount) -> Round fails Refusal {
  spec furthest = furthest_line(stakes_in(case), amount)
  claim succeeds
    == (least_payment == 0 or would_pay_in_turn(stakes_in(case), furthest, least_payment))
  claim if succeeds {
    (result.date, result.amount, result.line, result.least_payment)
      == (date, amount, furthest, least_payment)
  }

  claim if succeeds {
    follows_line(result.payments, stakes_in(case), furthest, least_payment)
  }

  claim if succeeds { pays_in_turn(result.payments, stakes_in(case)) }
  spec needed = amount.units + cents_in_all(case.rounds)
  claim if succeeds and estimate_case(case) returns estimate and needed <= estimate.fund.units {
    keeps_to_estimates(result.payments, case, estimate)
  }

  claim if succeeds {
    every it in result.payments { it.payee is some(key) and has_claim(case.debts, key) }
  }

  claim if succeeds {
    (result.payments.sum(it => it.amount.units) > 0)
      == any stake in stakes_in(case) { cents_to_send(stake, furthest, least_payment) > 0 }
  }

  stakes = stakes_in(case)
  line = furthest_line(stakes, amount)
  skipped =
    passed_over(stakes, line, least_payment).map(it => payment_for(it, line, least_payment, case))
  if skipped.min_by(it => it.waiting) is some(smallest) {
    fail Refusal.out_of_turn(smallest.name, smallest.waiting)
  }

  var payments = List<Payment>()
  for at, stake in stakes {
    invariant follows_line(payments, stakes[..at], line, least_payment)
    invariant every it in payments { it.payee is some(key) and has_claim(case.debts, key) }
    invariant every it in stakes[at..] {
      cents_in(payments, it.creditor) == 0
        and cents_held(payments, it.creditor) == 0
        and cents_waiting(payments, it.creditor) == 0
    }

    invariant payments.sum(it => it.amount.units)
      == stakes[..at].sum(it => cents_to_send(it, line, least_payment))
    invariant payments.sum(it => it.waiting.units)
      == stakes[..at].sum(it => cents_to_wait(it, line, least_payment))
    invariant payments.sum(it => it.reserve.units)
      == stakes[..at].sum(it => cents_to_hold(it, line))

    prove every i in 0..stakes.size { i == at or stakes[i].creditor != stake.creditor }
    proof payee_has_claim(stake, case, line)
    payment = payment_for(stake, line, least_payment, case)
    if payment.amount + payment.reserve + payment.waiting > 0 { payments.push(payment) }
  }

  proof rounding_costs_no_more(stakes, line)
  proof payments_add_up(payments, stakes, line, least_payment)
  prove payments.sum(it => it.amount.units + it.reserve.units + it.waiting.units) <= amount.units
  proof round_keeps_turns(payments, stakes, line, least_payment)
  prove if estimate_case(case) returns estimate and needed <= estimate.fund.units {
    keeps_to_estimates(payments, case, estimate)
  } by {
    stays_within_estimates(payments, case, estimate_case(case), stakes, line, amount, least_payment)
  }

  Round { date, amount, line, payments, least_payment }
}

fn payment_for(stake: Stake, line: Line, least_payment: Amount, case: Case) -> Payment {
  claim result.payee == stake.creditor and result.total == stake.had + result.amount
  claim result.amount.units == cents_to_send(stake, line, least_payment)
    and result.waiting.units == cents_to_wait(stake, line, least_payment)
    and result.reserve.units == cents_to_hold(stake, line)

  (amount, waiting) = stake.paid_and_waiting(line, least_payment)
  Payment {
    payee: stake.creditor,
    name: case.creditors[stake.creditor].name,
    numbers: stake.claims.map(it => it.number).sorted(),
    amount,
    total: stake.had + amount,
    reserve: stake.reserve(line),
    waiting,
  }
}

// Returns false, and records nothing, if the case has changed since this was worked out.
pub fn Proposal.record_in(self, edit case: Case) -> Bool {
  claim result == (old case == @case)
  claim if result { case.rounds == (old case).rounds + [@round] } else { identical(case, old case) }

  if case != @case { return false }
  case.add_round(@round)
  true
}
