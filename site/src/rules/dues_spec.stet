// The steps of a round in whole numbers that can't overflow, for the claims to use.
part of dues

pub spec fn is_stake_in(stake: Stake, case: Case) -> Bool {
  key = stake.creditor
  stake.had.units == cents_paid(case.rounds, key)
    and stake.claims == claims_of(key, rank(case))
    and stake.if_withdrawn == claims_of(key, rank(case.with_disputes_withdrawn()))
}

pub spec fn claims_of(creditor: Text, claims: [Ranked]) -> [Ranked] {
  claims.filter(it => it.debt.creditor == creditor)
}

pub spec fn cents_above(ranked: Ranked, class: Class) -> Int {
  Class.all.sum(it => if it.rank() < class.rank() { ranked.in_class(it).units } else { 0 })
}

pub spec fn cents_due(claims: [Ranked], line: Line) -> Int {
  claims.sum(
    it => cents_above(it, line.class) + it.in_class(line.class).units * line.rate / 1_000_000
  )
}

pub spec fn cents_to_pay(stake: Stake, line: Line) -> Int {
  max(0, cents_due(stake.claims, line) - stake.had.units)
}

pub spec fn cents_to_hold(stake: Stake, line: Line) -> Int {
  if_withdrawn = max(0, cents_due(stake.if_withdrawn, line) - stake.had.units)
  max(0, if_withdrawn - cents_to_pay(stake, line))
}

pub spec fn cents_to_send(stake: Stake, line: Line, least_payment: Amount) -> Int {
  if cents_to_pay(stake, line) >= least_payment.units { cents_to_pay(stake, line) } else { 0 }
}

pub spec fn cents_to_wait(stake: Stake, line: Line, least_payment: Amount) -> Int {
  cents_to_pay(stake, line) - cents_to_send(stake, line, least_payment)
}

// This and the next are in millionths of a cent.
pub spec fn unrounded_due(claims: [Ranked], line: Line) -> Int {
  claims.sum(
    it => cents_above(it, line.class) * 1_000_000 + it.in_class(line.class).units * line.rate
  )
}

pub spec fn unrounded_cost(stake: Stake, line: Line) -> Int {
  had = stake.had.units * 1_000_000
  payment = max(0, unrounded_due(stake.claims, line) - had)
  payment + max(0, max(0, unrounded_due(stake.if_withdrawn, line) - had) - payment)
}

pub spec fn is_affordable(stakes: [Stake], line: Line, amount: Amount) -> Bool {
  stakes.sum(it => unrounded_cost(it, line)) <= amount.units * 1_000_000
}

pub spec fn is_beyond(line: Line, other: Line) -> Bool {
  line.class.rank() > other.class.rank() or (line.class == other.class and line.rate > other.rate)
}

proof fn costs_more_further_on(stakes: [Stake], near: Line, far: Line) {
  require near.class == far.class and near.rate <= far.rate
  claim stakes.sum(it => unrounded_cost(it, near)) <= stakes.sum(it => unrounded_cost(it, far))

  prove every it in stakes { unrounded_cost(it, near) <= unrounded_cost(it, far) } by {
    due_grows(it.claims, near, far)
    due_grows(it.if_withdrawn, near, far)
  }
}

proof fn due_grows(claims: [Ranked], near: Line, far: Line) {
  require near.class == far.class and near.rate <= far.rate
  claim unrounded_due(claims, near) <= unrounded_due(claims, far)
}
