// Sets what each creditor has been paid against their estimate from the general fund.
import ./case { Case }
import ./estimate { Estimate, Outcome }
import ./ledger { paid_to, paid_to_each }
import ./money { Usd }

pub data Standing { key creditor: Text, paid: Usd, estimate: Usd }

pub fn Standing.to_come(self) -> Usd { max(0, @estimate - @paid) }

pub fn Standing.overpaid(self) -> Usd { max(0, @paid - @estimate) }

// Secured parts are paid from sales, outside any round.
fn from_fund(outcomes: [Outcome]) -> Usd { outcomes.sum(it => it.paid() - it.paid_at(:secured)) }

pub fn standing_of(creditor: Str, case: Case, estimate: Estimate) -> Standing {
  Standing {
    creditor,
    paid: paid_to(case.rounds, creditor),
    estimate: from_fund(estimate.outcomes_for(creditor)),
  }
}

// Returns everyone's, without going through the case once for each.
pub fn standings(case: Case, estimate: Estimate) -> List<Standing> {
  paid = paid_to_each(case.rounds)
  outcomes = estimate.outcomes.group_by(it => it.ranked.debt.creditor)
  case.creditors.keys().map(creditor => Standing {
    creditor,
    paid: paid.get(creditor) else 0,
    estimate: from_fund(outcomes.get(creditor) else []),
  })
}
