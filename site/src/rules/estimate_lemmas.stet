// Lemmas that add up the same figures in two ways.
part of estimate

proof fn classes_add_up(estimate: Estimate) {
  claim estimate.payout.tiers.sum(tier => tier.owed)
    == estimate.outcomes.sum(it => it.ranked.split.unsecured())

  sum_by_rows_or_columns(
    estimate.outcomes,
    estimate.payout.tiers,
    (it, tier) => it.amount_at(:general(tier.class)).units,
    it => it.ranked.split.unsecured().units,
    tier => tier.owed.units,
  )
}

proof fn payments_add_up(estimate: Estimate) {
  claim estimate.outcomes.sum(it => it.paid())
    == estimate.outcomes.sum(it => it.ranked.split.secured)
      + estimate.payout.tiers.sum(tier => tier.paid)

  sum_by_rows_or_columns(
    estimate.outcomes,
    estimate.payout.tiers,
    (it, tier) => it.paid_at(:general(tier.class)).units,
    it => it.paid().units - it.ranked.split.secured.units,
    tier => tier.paid.units,
  )
}

proof fn properties_add_up(case: Case, claims: [Ranked]) {
  require every it in claims {
    if it.debt.property is some(id) { case.properties.has(id) } else { it.split.secured == 0 }
  }

  claim left_by_properties(case, claims)
    == case.properties.values().sum(it => it.value.units) - claims.sum(it => it.split.secured.units)

  if claims.last() is some(last) {
    older = claims[..claims.size - 1]
    properties_add_up(case, older)
    entries = case.properties.entry_list()
    prove entries.sum(it => if last.debt.property == some(it.key) {
      last.split.secured.units
    } else {
      0
    }) == last.split.secured.units
  }
}
