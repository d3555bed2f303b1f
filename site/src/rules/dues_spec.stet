// The steps of a round in whole numbers that can't overflow, for the claims to use.
part of dues

pub spec fn is_stake_in(stake: Stake, case: Case) -> Bool {
  key = stake.creditor
  stake.had.units == cents_paid(case.rounds, key)
    and stake.claims == claims_of(key, rank(case))
    and stake.if_withdrawn == claims_of(key, rank(case.with_disputes_withdrawn()))
}

pub spec fn claims_of(creditor: Text, claims: [Ranked]) -> [Ranked] {
  claims.filter(it => it.debt.creditor == creditor)
}

pub spec fn cents_above(ranked: Ranked, class: Class) -> Int {
  Class.all.sum(it => if it.rank() < class.rank() { ranked.in_class(it).units } else { 0 })
}

pub spec fn cents_due(claims: [Ranked], line: Line) -> Int {
  claims.sum(
    it => cents_above(it, line.class) + it.in_class(line.class).units * line.rate / 1_000_000
  )
}

pub spec fn cents_to_pay(stake: Stake, line: Line) -> Int {
  max(0, cents_due(stake.claims, line) - stake.had.units)
}

pub spec fn cents_to_hold(stake: Stake, line: Line) -> Int {
  if_withdrawn = max(0, cents_due(stake.if_withdrawn, line) - stake.had.units)
  max(0, if_withdrawn - cents_to_pay(stake, line))
}

pub spec fn cents_to_send(stake: Stake, line: Line, least_payment: Amount) -> Int {
  if cents_to_pay(stake, line) >= least_payment.units { cents_to_pay(stake, line) } else { 0 }
}

pub spec fn cents_to_wait(stake: Stake, line: Line, least_payment: Amount) -> Int {
  cents_to_pay(stake, line) - cents_to_send(stake, line, least_payment)
}

pub spec fn all_above(claims: [Ranked], class: Class) -> Int {
  claims.sum(it => cents_above(it, class))
}

// Nothing would be paid in a class unless every higher one is paid, and reserved for, in full.
pub spec fn would_pay_in_turn(stakes: [Stake], line: Line, least_payment: Amount) -> Bool {
  every class: Class {
    if any it in stakes { would_reach(class, it, line, least_payment) } {
      every it in stakes { would_be_covered_above(class, it, line, least_payment) }
    }
  }
}

spec fn would_reach(class: Class, stake: Stake, line: Line, least_payment: Amount) -> Bool {
  payment = cents_to_send(stake, line, least_payment)
  payment > 0 and stake.had.units + payment > all_above(stake.claims, class)
}

spec fn would_be_covered_above(
  class: Class,
  stake: Stake,
  line: Line,
  least_payment: Amount,
) -> Bool {
  paid = stake.had.units + cents_to_send(stake, line, least_payment)
  paid >= all_above(stake.claims, class)
    and paid + cents_to_hold(stake, line) >= all_above(stake.if_withdrawn, class)
}

// This and the next are in millionths of a cent.
pub spec fn unrounded_due(claims: [Ranked], line: Line) -> Int {
  claims.sum(
    it => cents_above(it, line.class) * 1_000_000 + it.in_class(line.class).units * line.rate
  )
}

pub spec fn unrounded_cost(stake: Stake, line: Line) -> Int {
  had = stake.had.units * 1_000_000
  payment = max(0, unrounded_due(stake.claims, line) - had)
  payment + max(0, max(0, unrounded_due(stake.if_withdrawn, line) - had) - payment)
}

pub spec fn is_affordable(stakes: [Stake], line: Line, amount: Amount) -> Bool {
  stakes.sum(it => unrounded_cost(it, line)) <= amount.units * 1_000_000
}

pub spec fn is_beyond(line: Line, other: Line) -> Bool {
  line.class.rank() > other.class.rank() or (line.class == other.class and line.rate > other.rate)
}

proof fn costs_more_further_on(stakes: [Stake], near: Line, far: Line) {
  require near.class == far.class and near.rate <= far.rate
  claim stakes.sum(it => unrounded_cost(it, near)) <= stakes.sum(it => unrounded_cost(it, far))

  prove every it in stakes { unrounded_cost(it, near) <= unrounded_cost(it, far) } by {
    due_grows(it.claims, near, far)
    due_grows(it.if_withdrawn, near, far)
  }
}

proof fn due_grows(claims: [Ranked], near: Line, far: Line) {
  require near.class == far.class and near.rate <= far.rate
  claim unrounded_due(claims, near) <= unrounded_due(claims, far)
}

proof fn due_is_between_classes(claims: [Ranked], line: Line, class: Class) {
  claim if class.rank() <= line.class.rank() {
    all_above(claims, class) <= cents_due(claims, line)
  } else {
    cents_due(claims, line) <= all_above(claims, class)
  }

  prove every it in claims {
    part = it.in_class(line.class).units
    0 <= part * line.rate / 1_000_000 <= part
      and if class.rank() <= line.class.rank() {
        cents_above(it, class) <= cents_above(it, line.class)
      } else {
        cents_above(it, line.class) + part <= cents_above(it, class)
      }
  }
}

// No payment passes the line's class, and above it only someone who waits can be short.
proof fn line_keeps_turns(stakes: [Stake], line: Line, least_payment: Amount) {
  claim every class: Class {
    every it in stakes {
      if class.rank() <= line.class.rank() {
        cents_to_wait(it, line, least_payment) > 0
          or would_be_covered_above(class, it, line, least_payment)
      } else {
        not would_reach(class, it, line, least_payment)
      }
    }
  } by {
    due_is_between_classes(it.claims, line, class)
    due_is_between_classes(it.if_withdrawn, line, class)
  }
}
