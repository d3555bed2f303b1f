// Works out the next round of payments, or says why there can't be one.
import time { Date }
import ./case { Case }
import ./dues { Stake, furthest_line, stakes_in }
import ./estimate { estimate_case }
import ./money { Amount, Usd }
import ./ledger { Line, Payment, Round, total_paid }

// The most that the next round can share.
pub fn round_limit(case: Case) -> Usd {
  max(0, estimate_case(case.with_disputes_withdrawn()).fund - total_paid(case.rounds))
}

pub type Refusal =
  | before_filing(Date)
  | before_last_round(Date)
  | over_limit(Usd)
  | pays_nobody(reserve: Usd)

// A round that hasn't been recorded, with the case that it was worked out for.
pub type Proposal { pub readonly case: Case, pub readonly round: Round }

pub fn propose(case: Case, date: Date, amount: Amount) -> Proposal fails Refusal {
  filed_on = case.details.scheme.filed_on
  if date < filed_on { fail Refusal.before_filing(filed_on) }
  if case.rounds.last() is some(last) and date < last.date {
    fail Refusal.before_last_round(last.date)
  }

  limit = round_limit(case)
  if amount > limit { fail Refusal.over_limit(limit) }

  round = share_out(case, date, amount)
  if round.paid() == 0 { fail Refusal.pays_nobody(round.reserve()) }
  Proposal { case, round }
}

fn share_out(case: Case, date: Date, amount: Amount) -> Round {
  stakes = stakes_in(case)
  line = furthest_line(stakes, amount)
  payments = stakes.map(it => payment_for(it, line, case)).filter(it => it.amount + it.reserve > 0)
  Round { date, amount, line, payments }
}

fn payment_for(stake: Stake, line: Line, case: Case) -> Payment {
  amount = stake.payment(line)
  Payment {
    payee: stake.creditor,
    name: case.creditors[stake.creditor].name,
    numbers: stake.claims.map(it => it.number).sorted(),
    amount,
    total: stake.had + amount,
    reserve: stake.reserve(line),
  }
}

// Returns false, and records nothing, if the case has changed since this was worked out.
pub fn Proposal.record_in(self, edit case: Case) -> Bool {
  if case != @case { return false }
  case.add_round(@round)
  true
}
