// Lemmas that add up the same figures in two ways.
part of estimate

proof fn classes_add_up(estimate: Estimate) {
  claim estimate.payout.tiers.sum(tier => tier.owed)
    == estimate.outcomes.sum(it => it.ranked.split.unsecured())

  sum_by_rows_or_columns(
    estimate.outcomes,
    estimate.payout.tiers,
    (it, tier) => it.amount_at(:general(tier.class)).units,
    it => it.ranked.split.unsecured().units,
    tier => tier.owed.units,
  )
}
