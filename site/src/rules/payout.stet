// Pays the general fund down the classes, one at a time.
import ./money { Usd, pro_rata }
import ./ranking { Ranked }
import ./scheme { Class }

// What one class is owed and paid. `payments` has each claim's share, in the order of the claims.
pub data Tier { key class: Class, owed: Usd, paid: Usd, payments: List<Usd> }

pub data Payout { tiers: List<Tier>, left_over: Usd }

pub fn pay_out(claims: [Ranked], fund: Usd) -> Payout {
  require fund >= 0
  claim result.tiers.map(tier => tier.class) == Class.all
  claim every tier in result.tiers { is_shared_among(tier, claims) }
  claim every tier in result.tiers { is_in_proportion(tier, claims) }

  // Each class gets all that those above it leave, up to what it's owed.
  claim takes_its_fill(result.tiers, fund)

  // Every cent of the fund is paid or left over, and none is left over while anyone is owed.
  claim result.tiers.sum(tier => tier.paid) + result.left_over == fund and result.left_over >= 0
  claim result.left_over == 0 or every tier in result.tiers { is_paid_in_full(tier, claims) }

  // A class gets nothing until every claim in every higher class is paid in full.
  claim keeps_order(result.tiers, claims)

  var tiers = List<Tier>(), left = fund
  for class in Class.all {
    tier = pay_class(claims, class, left)
    left -= tier.paid
    tiers.push(tier)
  }

  Payout { tiers, left_over: left }
}

fn pay_class(claims: [Ranked], class: Class, available: Usd) -> Tier {
  require available >= 0
  claim result.class == class and is_shared_among(result, claims)
  claim is_in_proportion(result, claims)
  claim 0 <= result.paid and result.paid == min(available, result.owed)
  claim result.paid == available or is_paid_in_full(result, claims)

  debts = claims.map(it => it.in_class(class))
  owed = debts.sum()
  paid = min(available, owed)
  Tier { class, owed, paid, payments: pro_rata(paid, debts) }
}

// The payments add up to what the class gets, and none is more than its claim has in that class.
pub spec fn is_shared_among(tier: Tier, claims: [Ranked]) -> Bool {
  tier.payments.size == claims.size
    and tier.payments.sum() == tier.paid
    and every i in 0..claims.size { 0 <= tier.payments[i] <= claims[i].in_class(tier.class) }
}

// The class is owed what its claims have in it, and each of those gets the same share of its part.
pub spec fn is_in_proportion(tier: Tier, claims: [Ranked]) -> Bool {
  tier.payments.size == claims.size
    and tier.owed == claims.sum(it => it.in_class(tier.class))
    and every i in 0..claims.size {
      is_fair_share(tier.payments[i], claims[i].in_class(tier.class), tier)
    }
}

// `payment` is less than a cent from `amount * tier.paid / tier.owed`.
pub spec fn is_fair_share(payment: Usd, amount: Usd, tier: Tier) -> Bool {
  if tier.paid == tier.owed { return payment == amount }
  (payment.units * tier.owed.units - tier.paid.units * amount.units).abs() < tier.owed.units
}

pub spec fn takes_its_fill(tiers: [Tier], fund: Usd) -> Bool {
  every i in 0..tiers.size {
    tiers[i].paid.units
      == min(tiers[i].owed.units, fund.units - tiers[..i].sum(it => it.paid.units))
  }
}

pub spec fn is_paid_in_full(tier: Tier, claims: [Ranked]) -> Bool {
  tier.payments.size == claims.size
    and every i in 0..claims.size { tier.payments[i] == claims[i].in_class(tier.class) }
}

pub spec fn keeps_order(tiers: [Tier], claims: [Ranked]) -> Bool {
  every lower in 0..tiers.size {
    every higher in 0..lower {
      tiers[lower].paid == 0 or is_paid_in_full(tiers[higher], claims)
    }
  }
}
