// Lemmas that lead from a round's line to the rules that every round has to keep.
part of proposal

proof fn due_rounds_down(claims: [Ranked], line: Line) {
  claim 0 <= cents_due(claims, line) * 1_000_000 <= unrounded_due(claims, line)
}

proof fn rounding_costs_no_more(stakes: [Stake], line: Line) {
  claim (stakes.sum(it => cents_to_pay(it, line)) + stakes.sum(it => cents_to_hold(it, line)))
      * 1_000_000
    <= stakes.sum(it => unrounded_cost(it, line))

  prove every it in stakes {
    (cents_to_pay(it, line) + cents_to_hold(it, line)) * 1_000_000 <= unrounded_cost(it, line)
  } by {
    due_rounds_down(it.claims, line)
  }
}

proof fn payments_add_up(payments: [Payment], stakes: [Stake], line: Line, least_payment: Amount) {
  claim payments.sum(it => it.amount.units + it.reserve.units + it.waiting.units)
    == payments.sum(it => it.amount.units)
      + payments.sum(it => it.reserve.units)
      + payments.sum(it => it.waiting.units)
  claim stakes.sum(it => cents_to_pay(it, line))
    == stakes.sum(it => cents_to_send(it, line, least_payment))
      + stakes.sum(it => cents_to_wait(it, line, least_payment))
  claim (stakes.sum(it => cents_to_send(it, line, least_payment)) > 0)
    == any it in stakes { cents_to_send(it, line, least_payment) > 0 }
}

proof fn round_keeps_turns(
  payments: [Payment],
  stakes: [Stake],
  line: Line,
  least_payment: Amount,
) {
  require follows_line(payments, stakes, line, least_payment)
  require would_pay_in_turn(stakes, line, least_payment)
  claim pays_in_turn(payments, stakes)
}

// What everyone has had, and is due, fits in the fund. So the line isn't beyond the estimate's.
proof fn stays_within_estimates(
  payments: [Payment],
  case: Case,
  estimate: Estimate,
  stakes: [Stake],
  line: Line,
  amount: Amount,
  least_payment: Amount,
) {
  require stakes.map(it => it.creditor) == case.creditors.keys()
  require every it in stakes { is_stake_in(it, case) }
  require follows_line(payments, stakes, line, least_payment)
    and is_affordable(stakes, line, amount)
  require estimate.outcomes.map(it => it.ranked) == rank(case)
  require amount.units + cents_in_all(case.rounds) <= estimate.fund.units
  claim keeps_to_estimates(payments, case, estimate)

  claims = rank(case)
  prove every it in claims { case.creditors.has(it.debt.creditor) }
  dues_fit(stakes, case.creditors.keys(), claims, case.rounds, line)
  dues_are_within(estimate, claims, line)
  prove every it in stakes {
    cents_due(it.claims, line) <= estimate_for(it.creditor, estimate)
  }

  prove every i in 0..stakes.size { stakes[i].creditor == case.creditors.keys()[i] }
  prove every key in case.creditors.keys() {
    any it in stakes { it.creditor == key }
  }
}

proof fn dues_fit(stakes: [Stake], keys: [Text], claims: [Ranked], rounds: [Round], line: Line) {
  require stakes.map(it => it.creditor) == keys and are_distinct(keys)
  require every it in claims { keys.has(it.debt.creditor) }
  require every it in stakes {
    it.claims == claims_of(it.creditor, claims) and it.had.units == cents_paid(rounds, it.creditor)
  }

  claim unrounded_due(claims, line)
    <= stakes.sum(it => unrounded_cost(it, line)) + cents_in_all(rounds) * 1_000_000

  all_paid_is_had(rounds, keys)
  dues_add_up(claims, keys, line)
  prove stakes.sum(it => it.had.units) == keys.sum(key => cents_paid(rounds, key))

  prove stakes.sum(it => unrounded_due(it.claims, line))
    == keys.sum(key => unrounded_due(claims_of(key, claims), line))
}

proof fn dues_are_within(estimate: Estimate, claims: [Ranked], line: Line) {
  require estimate.outcomes.map(it => it.ranked) == claims
  require unrounded_due(claims, line) <= estimate.fund.units * 1_000_000
  claim every key: Text {
    cents_due(claims_of(key, claims), line) <= estimate_for(key, estimate)
  } by {
    fund_reaches_line(estimate, line)
    shares_add_up(estimate.outcomes, key, line)
  }
}

spec fn are_distinct(keys: [Text]) -> Bool {
  every i in 0..keys.size {
    every j in 0..i { keys[i] != keys[j] }
  }
}

proof fn counts_once(keys: [Text], key: Text?, cents: Int) {
  require are_distinct(keys)
  claim keys.sum(it => if key == some(it) { cents } else { 0 })
    == if key is some(it) and keys.has(it) { cents } else { 0 }

  if keys.size > 0 { counts_once(keys[..keys.size - 1], key, cents) }
}

proof fn round_is_had(payments: [Payment], keys: [Text]) {
  require are_distinct(keys)
  claim keys.sum(key => cents_in(payments, key)) <= payments.sum(it => it.amount.units)

  if payments.last() is some(last) {
    round_is_had(payments[..payments.size - 1], keys)
    counts_once(keys, last.payee, last.amount.units)
  }
}

proof fn all_paid_is_had(rounds: [Round], keys: [Text]) {
  require are_distinct(keys)
  claim keys.sum(key => cents_paid(rounds, key)) <= cents_in_all(rounds)

  if rounds.last() is some(last) {
    all_paid_is_had(rounds[..rounds.size - 1], keys)
    round_is_had(last.payments, keys)
  }
}

proof fn dues_add_up(claims: [Ranked], keys: [Text], line: Line) {
  require are_distinct(keys) and every it in claims { keys.has(it.debt.creditor) }
  claim keys.sum(key => unrounded_due(claims_of(key, claims), line)) == unrounded_due(claims, line)

  if claims.last() is some(last) {
    older = claims[..claims.size - 1]
    dues_add_up(older, keys, line)
    due = unrounded_due([last], line)
    counts_once(keys, last.debt.creditor, due)
    prove every key: Text {
      unrounded_due(claims_of(key, claims), line)
        == unrounded_due(claims_of(key, older), line)
          + if last.debt.creditor == key { due } else { 0 }
    }
  }
}

spec fn is_within_estimate(outcome: Outcome, line: Line) -> Bool {
  cents_above(outcome.ranked, line.class)
      + outcome.ranked.in_class(line.class).units * line.rate / 1_000_000
    <= cents_from_fund(outcome)
}

spec fn owed_in(outcomes: [Outcome], class: Class) -> Int {
  outcomes.sum(it => it.ranked.in_class(class).units)
}

spec fn owed_above(outcomes: [Outcome], class: Class) -> Int {
  Class.all.sum(it => if it.rank() < class.rank() { owed_in(outcomes, it) } else { 0 })
}

proof fn dues_by_class(outcomes: [Outcome], line: Line) {
  claim unrounded_due(outcomes.map(it => it.ranked), line)
    == owed_above(outcomes, line.class) * 1_000_000 + owed_in(outcomes, line.class) * line.rate

  if outcomes.size > 0 { dues_by_class(outcomes[..outcomes.size - 1], line) }
}

proof fn share_reaches_rate(payment: Int, part: Int, paid: Int, owed: Int, rate: Int) {
  require 0 <= part and 0 <= rate and owed * rate <= paid * 1_000_000
  require (payment * owed - paid * part).abs() < owed
  claim part * rate / 1_000_000 <= payment

  prove part * (owed * rate) <= part * (paid * 1_000_000)
}

proof fn fund_reaches_line(estimate: Estimate, line: Line) {
  require unrounded_due(estimate.outcomes.map(it => it.ranked), line)
    <= estimate.fund.units * 1_000_000
  claim every it in estimate.outcomes { is_within_estimate(it, line) }

  (outcomes, tiers) = (estimate.outcomes, estimate.payout.tiers)
  dues_by_class(outcomes, line)
  prove every class: Class { tiers[Int(class)].class == class }
  prove every class: Class {
    tiers[Int(class)].owed.units == owed_in(outcomes, class) and owed_in(outcomes, class) >= 0
  }

  tier = tiers[Int(line.class)]
  prove 0 <= tier.owed.units * line.rate <= tier.owed.units * 1_000_000
  prove every class: Class {
    if class.rank() < line.class.rank() { tiers[Int(class)].paid == tiers[Int(class)].owed }
  }

  prove tiers[..Int(line.class)].sum(it => it.paid.units) == owed_above(outcomes, line.class) by {
    cases line.class
  }

  prove tier.paid.units
    == min(tier.owed.units, estimate.fund.units - owed_above(outcomes, line.class))
  prove tier.owed.units == owed_in(outcomes, line.class)
  prove tier.owed.units * line.rate <= tier.paid.units * 1_000_000
  prove every it in outcomes {
    it.ranked.in_class(line.class).units * line.rate / 1_000_000
      <= it.paid_at(:general(line.class)).units
  } by {
    if tier.paid != tier.owed {
      share_reaches_rate(
        it.paid_at(:general(line.class)).units,
        it.ranked.in_class(line.class).units,
        tier.paid.units,
        tier.owed.units,
        line.rate,
      )
    }
  }

  prove every it in outcomes {
    every class: Class {
      if class.rank() < line.class.rank() {
        it.paid_at(:general(class)) == it.ranked.in_class(class)
      }
    }
  }
}

proof fn shares_add_up(outcomes: [Outcome], key: Text, line: Line) {
  require every it in outcomes { is_within_estimate(it, line) }
  claim cents_due(claims_of(key, outcomes.map(it => it.ranked)), line)
    <= outcomes.filter(it => it.ranked.debt.creditor == key).sum(it => cents_from_fund(it))

  if outcomes.size > 0 { shares_add_up(outcomes[..outcomes.size - 1], key, line) }
}

proof fn payee_has_claim(stake: Stake, case: Case, line: Line) {
  require is_stake_in(stake, case)
  claim cents_to_pay(stake, line) + cents_to_hold(stake, line) == 0
    or has_claim(case.debts, stake.creditor)

  prove every it in stake.claims { case.debts.get(it.number)?.creditor == stake.creditor }
  prove every it in stake.if_withdrawn {
    case.with_disputes_withdrawn().debts.get(it.number)?.creditor == stake.creditor
  }

  prove every it in stake.if_withdrawn { case.debts.has(it.number) }
  prove every it in stake.if_withdrawn { case.debts.get(it.number)?.creditor == stake.creditor }
}
