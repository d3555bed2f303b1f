// Puts the ranking and the payout together. Every figure on the page comes from an Estimate.
import ./case { Case }
import ./money { Usd }
import ./payout { Payout, pay_out }
import ./place { Place, places }
import ./ranking { Ranked, rank }
import ./scheme { Class }

// What becomes of one claim. `payments` has what it gets in each class.
pub type Outcome { pub readonly ranked: Ranked, payments: List<Usd> }
  claim @payments.size == Class.all.size
  claim every class: Class { 0 <= @payments[Int(class)] <= @ranked.in_class(class) }

pub fn Outcome.amount_at(self, place: Place) -> Usd {
  match place {
    :offset => @ranked.split.offset
    :secured => @ranked.split.secured
    :general(class) => @ranked.in_class(class)
    :rejected => @ranked.split.rejected()
  }
}

pub fn Outcome.paid_at(self, place: Place) -> Usd {
  claim 0 <= result <= @amount_at(place)

  match place {
    :secured => @ranked.split.secured
    :general(class) => @payments[Int(class)]
    :offset | :rejected => 0
  }
}

pub data Slice { key place: Place, amount: Usd, paid: Usd }

// Returns the slices that aren't empty, which are what the page and the letter list.
pub fn Outcome.slices(self) -> List<Slice> {
  claim result.sum(slice => slice.amount) == @ranked.debt.amount
  claim every slice in result { slice.amount > 0 and 0 <= slice.paid <= slice.amount }

  var slices = List<Slice>()
  for at, place in places {
    invariant slices.sum(slice => slice.amount) == places[..at].sum(it => @amount_at(it))

    amount = @amount_at(place)
    if amount > 0 { slices.push(Slice { place, amount, paid: @paid_at(place) }) }
  }

  slices
}

pub fn Outcome.paid(self) -> Usd { places.sum(place => @paid_at(place)) }

pub data Estimate { fund: Usd, payout: Payout, outcomes: List<Outcome> }

pub fn estimate_case(case: Case) -> Estimate {
  claim result.outcomes.map(it => it.ranked) == rank(case)
  claim result.payout.tiers.sum(tier => tier.paid) + result.payout.left_over == result.fund
  claim is_paid_in_turn(result.outcomes)

  claims = rank(case)

  // What the pledged property raises beyond the debts on it is shared by everyone.
  surplus = case.properties.values().sum(it => it.value) - claims.sum(it => it.split.secured)
  distribute(claims, case.details.free_money + surplus)
}

// Returns what the same claims would get from a general fund of another size.
pub fn Estimate.with_fund(self, fund: Usd) -> Estimate {
  distribute(@outcomes.map(it => it.ranked), fund)
}

fn distribute(claims: [Ranked], fund: Usd) -> Estimate {
  require fund >= 0
  claim result.outcomes.map(it => it.ranked) == claims
  claim result.payout == pay_out(claims, fund)
  claim every tier in result.payout.tiers {
    every i in 0..claims.size {
      result.outcomes[i].paid_at(:general(tier.class)) == tier.payments[i]
    }
  }

  claim is_paid_in_turn(result.outcomes)

  payout = pay_out(claims, fund)
  prove every class: Class { payout.tiers[Int(class)].class == class }
  prove every tier in payout.tiers {
    every payment in tier.payments { payment <= tier.paid }
  }

  outcomes = List.filled_by(claims.size, i => {
    Outcome { ranked: claims[i], payments: payout.tiers.map(tier => tier.payments[i]) }
  })

  prove every i in 0..claims.size {
    every j in 0..claims.size { waits_its_turn(outcomes[i], outcomes[j]) }
  }

  Estimate { fund, payout, outcomes }
}

// Nobody is paid in a class while anyone is short in a higher one.
pub spec fn is_paid_in_turn(outcomes: [Outcome]) -> Bool {
  every one in outcomes {
    every other in outcomes { waits_its_turn(one, other) }
  }
}

spec fn waits_its_turn(one: Outcome, other: Outcome) -> Bool {
  every lower: Class {
    every higher: Class {
      if higher.rank() < lower.rank() and one.paid_at(:general(lower)) > 0 {
        other.paid_at(:general(higher)) == other.amount_at(:general(higher))
      }
    }
  }
}

pub fn Estimate.outcome(self, number: Int) -> Outcome? {
  @outcomes.first_where(it => it.ranked.number == number)
}

pub fn Estimate.outcomes_for(self, creditor: Str) -> List<Outcome> {
  @outcomes.filter(it => it.ranked.debt.creditor == creditor)
}

pub fn Estimate.secured_on(self, property: Int) -> Usd {
  @outcomes.filter(it => it.ranked.debt.property == property).sum(it => it.amount_at(:secured))
}

// Adds up what every claim in the case has at one place.
pub fn Estimate.total_at(self, place: Place) -> Slice {
  Slice {
    place,
    amount: @outcomes.sum(it => it.amount_at(place)),
    paid: @outcomes.sum(it => it.paid_at(place)),
  }
}

// Adds up what all the classes are owed from the general fund.
pub fn Estimate.in_line(self) -> Usd { @payout.tiers.sum(tier => tier.owed) }

// Returns the class in which the money runs out, if it does.
pub fn Estimate.first_short_class(self) -> Class? {
  @payout.tiers.first_where(tier => tier.paid < tier.owed)?.class
}
