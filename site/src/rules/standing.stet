// Sets what each creditor has been paid against their estimate from the general fund.
import ./case { Case }
import ./estimate { Estimate, Outcome }
import ./ledger { cents_paid, paid_to, paid_to_each }
import ./money { Usd }
import ./scheme { Class }

pub data Standing { key creditor: Text, paid: Usd, estimate: Usd } where paid >= 0 and estimate >= 0

pub fn Standing.to_come(self) -> Usd {
  claim @paid + result - @overpaid() == @estimate
  claim result >= 0 and @overpaid() >= 0 and (result == 0 or @overpaid() == 0)

  max(0, @estimate - @paid)
}

pub fn Standing.overpaid(self) -> Usd { max(0, @paid - @estimate) }

// Secured parts are paid from sales, outside any round.
fn from_fund(outcomes: [Outcome]) -> Usd {
  claim result.units == outcomes.sum(it => cents_from_fund(it))

  outcomes.sum(it => it.paid() - it.paid_at(:secured))
}

pub spec fn cents_from_fund(outcome: Outcome) -> Int {
  Class.all.sum(class => outcome.paid_at(:general(class)).units)
}

pub spec fn estimate_for(creditor: Text, estimate: Estimate) -> Int {
  estimate.outcomes.filter(it => it.ranked.debt.creditor == creditor).sum(it => cents_from_fund(it))
}

spec fn is_true_of(standing: Standing, case: Case, estimate: Estimate) -> Bool {
  standing.paid.units == cents_paid(case.rounds, standing.creditor)
    and standing.estimate.units == estimate_for(standing.creditor, estimate)
}

pub fn standing_of(creditor: Str, case: Case, estimate: Estimate) -> Standing {
  claim result.creditor == creditor and is_true_of(result, case, estimate)

  Standing {
    creditor,
    paid: paid_to(case.rounds, creditor),
    estimate: from_fund(estimate.outcomes_for(creditor)),
  }
}

// Returns everyone's, without going through the case once for each.
pub fn standings(case: Case, estimate: Estimate) -> List<Standing> {
  claim result.map(it => it.creditor) == case.creditors.keys()
  claim every it in result { is_true_of(it, case, estimate) }

  paid = paid_to_each(case.rounds)
  outcomes = estimate.outcomes.group_by(it => it.ranked.debt.creditor)
  case.creditors.keys().map(creditor => Standing {
    creditor,
    paid: paid.get(creditor) else 0,
    estimate: from_fund(outcomes.get(creditor) else []),
  })
}
