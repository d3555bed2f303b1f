// Puts the ranking and the payout together. An Estimate has what each claim should get in all, and
// takes no account of the rounds that have been paid.
import ./case { Case }
import ./money { Usd }
import ./payout { Payout, Tier, is_fair_share, pay_out, takes_its_fill }
import ./place { Place, places }
import ./ranking { Ranked, rank, secured_total }
import ./scheme { Class }

part estimate_lemmas

// What becomes of one claim. `payments` has what it gets in each class.
pub type Outcome { pub readonly ranked: Ranked, payments: List<Usd> }
  claim @payments.size == Class.all.size
  claim every class: Class { 0 <= @payments[Int(class)] <= @ranked.in_class(class) }

pub fn Outcome.amount_at(self, place: Place) -> Usd {
  match place {
    :offset => @ranked.split.offset
    :secured => @ranked.split.secured
    :general(class) => @ranked.in_class(class)
    :rejected => @ranked.split.rejected()
  }
}

pub fn Outcome.paid_at(self, place: Place) -> Usd {
  claim 0 <= result <= @amount_at(place)
  claim if place == :secured { result == @amount_at(place) }
  claim if not place.is_payable() { result == 0 }

  match place {
    :secured => @ranked.split.secured
    :general(class) => @payments[Int(class)]
    :offset | :rejected => 0
  }
}

pub data Slice { key place: Place, amount: Usd, paid: Usd }

// Returns the slices that aren't empty, which are what the page and the letter list.
pub fn Outcome.slices(self) -> List<Slice> {
  claim result.sum(slice => slice.amount) == @ranked.debt.amount
  claim every slice in result { slice.amount > 0 and 0 <= slice.paid <= slice.amount }
  claim result.map(slice => slice.place) == places.filter(place => @amount_at(place) > 0)
  claim every slice in result {
    slice.amount == @amount_at(slice.place) and slice.paid == @paid_at(slice.place)
  }

  claim result.sum(slice => slice.paid) == @paid()

  var slices = List<Slice>()
  for at, place in places {
    invariant slices.sum(slice => slice.amount) == places[..at].sum(it => @amount_at(it))
    invariant slices.sum(slice => slice.paid) == places[..at].sum(it => @paid_at(it))

    amount = @amount_at(place)
    if amount > 0 { slices.push(Slice { place, amount, paid: @paid_at(place) }) }
  }

  slices
}

pub fn Outcome.paid(self) -> Usd {
  claim result == @ranked.split.secured + Class.all.sum(class => @paid_at(:general(class)))

  // Nobody is paid for a part that was offset or rejected.
  claim 0 <= result <= @ranked.debt.amount - @ranked.split.offset - @ranked.split.rejected()

  places.sum(place => @paid_at(place))
}

// Its claims hold for the slider's trial fund as they do for the real one.
pub type Estimate {
  pub readonly fund: Usd,
  pub readonly payout: Payout,
  pub readonly outcomes: List<Outcome>,
}
  claim @payout.tiers.map(tier => tier.class) == Class.all
  claim @payout.tiers.sum(tier => tier.paid) + @payout.left_over == @fund
  claim takes_its_fill(@payout.tiers, @fund)
  claim every tier in @payout.tiers { is_total_of(tier, @outcomes) }
  claim every tier in @payout.tiers { is_shared_fairly(tier, @outcomes) }
  claim is_paid_in_turn(@outcomes)

// A class's figures are the sums of its claims' own.
pub spec fn is_total_of(tier: Tier, outcomes: [Outcome]) -> Bool {
  tier.owed == outcomes.sum(it => it.amount_at(:general(tier.class)))
    and tier.paid == outcomes.sum(it => it.paid_at(:general(tier.class)))
}

pub spec fn is_shared_fairly(tier: Tier, outcomes: [Outcome]) -> Bool {
  place = Place.general(tier.class)
  every it in outcomes { is_fair_share(it.paid_at(place), it.amount_at(place), tier) }
}

pub fn estimate_case(case: Case) -> Estimate {
  claim result.outcomes.map(it => it.ranked) == rank(case)

  // The general fund is the money available, plus what each property's debts leave of its value.
  claim result.fund.units == case.details.free_money.units + left_by_properties(case, rank(case))

  // The creditors get all that the company has, less what's left over, and not a cent more.
  claim result.outcomes.sum(it => it.paid()) + result.payout.left_over
    == case.details.free_money + case.properties.values().sum(it => it.value)

  claims = rank(case)

  // What the pledged property raises beyond the debts on it is shared by everyone.
  surplus = case.properties.values().sum(it => it.value) - claims.sum(it => it.split.secured)
  proof properties_add_up(case, claims)
  estimate = distribute(claims, case.details.free_money + surplus)
  proof payments_add_up(estimate)
  estimate
}

pub spec fn left_by_properties(case: Case, claims: [Ranked]) -> Int {
  case.properties.entry_list().sum(it => it.value.value.units - secured_total(claims, it.key))
}

// Returns what the same claims would get from a general fund of another size.
pub fn Estimate.with_fund(self, fund: Usd) -> Estimate {
  claim result.fund == fund
  claim result.outcomes.map(it => it.ranked) == @outcomes.map(it => it.ranked)

  distribute(@outcomes.map(it => it.ranked), fund)
}

fn distribute(claims: [Ranked], fund: Usd) -> Estimate {
  require fund >= 0
  claim result.outcomes.map(it => it.ranked) == claims
  claim result.fund == fund and result.payout == pay_out(claims, fund)
  claim every tier in result.payout.tiers {
    every i in 0..claims.size {
      result.outcomes[i].paid_at(:general(tier.class)) == tier.payments[i]
    }
  }

  payout = pay_out(claims, fund)
  prove every class: Class { payout.tiers[Int(class)].class == class }
  prove every tier in payout.tiers {
    every payment in tier.payments { payment <= tier.paid }
  }

  outcomes = List.filled_by(claims.size, i => {
    Outcome { ranked: claims[i], payments: payout.tiers.map(tier => tier.payments[i]) }
  })

  prove every i in 0..claims.size {
    every j in 0..claims.size { waits_its_turn(outcomes[i], outcomes[j]) }
  }

  prove every tier in payout.tiers { is_total_of(tier, outcomes) } by {
    prove outcomes.map(it => it.paid_at(:general(tier.class))) == tier.payments
    prove outcomes.map(it => it.amount_at(:general(tier.class)))
      == claims.map(it => it.in_class(tier.class))
  }

  Estimate { fund, payout, outcomes }
}

// Nobody is paid in a class while anyone is short in a higher one.
pub spec fn is_paid_in_turn(outcomes: [Outcome]) -> Bool {
  every one in outcomes {
    every other in outcomes { waits_its_turn(one, other) }
  }
}

spec fn waits_its_turn(one: Outcome, other: Outcome) -> Bool {
  every lower: Class {
    every higher: Class {
      if higher.rank() < lower.rank() and one.paid_at(:general(lower)) > 0 {
        other.paid_at(:general(higher)) == other.amount_at(:general(higher))
      }
    }
  }
}

pub fn Estimate.outcome(self, number: Int) -> Outcome? {
  claim if result is some(found) {
    found.ranked.number == number and @outcomes.has(found)
  } else {
    every it in @outcomes { it.ranked.number != number }
  }

  @outcomes.first_where(it => it.ranked.number == number)
}

pub fn Estimate.outcomes_for(self, creditor: Str) -> List<Outcome> {
  @outcomes.filter(it => it.ranked.debt.creditor == creditor)
}

pub fn Estimate.secured_on(self, property: Int) -> Usd {
  claim result.units == secured_total(@outcomes.map(it => it.ranked), property)

  @outcomes.filter(it => it.ranked.debt.property == property).sum(it => it.amount_at(:secured))
}

// Adds up what every claim in the case has at one place.
pub fn Estimate.total_at(self, place: Place) -> Slice {
  claim every tier in @payout.tiers {
    if place == :general(tier.class) { result.amount == tier.owed and result.paid == tier.paid }
  }

  Slice {
    place,
    amount: @outcomes.sum(it => it.amount_at(place)),
    paid: @outcomes.sum(it => it.paid_at(place)),
  }
}

// Adds up what all the classes are owed from the general fund.
pub fn Estimate.in_line(self) -> Usd {
  claim result == @outcomes.sum(it => it.ranked.split.unsecured())

  proof classes_add_up(self)
  @payout.tiers.sum(tier => tier.owed)
}

// Returns the class in which the money runs out, if it does.
pub fn Estimate.first_short_class(self) -> Class? {
  claim every tier in @payout.tiers {
    if result is some(short) and tier.class.rank() >= short.rank() {
      if tier.class == short { tier.paid < tier.owed } else { tier.paid == 0 }
    } else {
      tier.paid == tier.owed
    }
  }

  @payout.tiers.first_where(tier => tier.paid < tier.owed)?.class
}
