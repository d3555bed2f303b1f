// The first step of the ranking. The earliest pledge draws first on its property, and on what its
// creditor is owed beyond their own debt to the company.
import ./case { Case }
import ./money { Amount, Usd }
import ./split { unrejected_cents, unrejected_part }

// The three amounts that limit a claim's security. `value_left` and `balance` are what the earlier
// pledges have left, and a claim with no pledge has no value to draw on.
pub data Cover {
  number: Int,
  creditor: Text,
  property: Int?,
  unrejected: Amount,
  value_left: Amount,
  balance: Usd,
} where balance >= 0

pub fn Cover.secured(self) -> Amount {
  claim result <= @unrejected and result <= @value_left and result <= @balance
  claim result == @unrejected or result == @value_left or result == @balance

  min(@balance, min(@unrejected, @value_left))
}

pub spec fn is_pledged_earlier(number: Int, other: Int, case: Case) -> Bool {
  (debt, other_debt) = (case.debt(number), case.debt(other))
  day = (debt.pledged_on else debt.period.first).day_number()
  other_day = (other_debt.pledged_on else other_debt.period.first).day_number()
  day < other_day or (day == other_day and number < other)
}

pub spec fn secured_on(covers: [Cover], property: Int) -> Int {
  covers.sum(it => if it.property == some(property) { it.secured().units } else { 0 })
}

pub spec fn secured_for(covers: [Cover], creditor: Text) -> Int {
  covers.sum(it => if it.creditor == creditor { it.secured().units } else { 0 })
}

pub spec fn unrejected_total(numbers: [Int], creditor: Text, case: Case) -> Int {
  numbers.sum(number => {
    if case.debts.get(number) is some(debt) and debt.creditor == creditor {
      unrejected_cents(debt, case.details.scheme)
    } else {
      0
    }
  })
}

// All of a creditor's unrejected claims, less their whole debt to the company.
pub spec fn opening_balance(creditor: Text, case: Case) -> Int {
  claimed = unrejected_total(case.debts.keys(), creditor, case)
  max(0, claimed - case.creditors[creditor].owes_company.units)
}

pub spec fn is_of_case(cover: Cover, case: Case) -> Bool {
  case.debts.get(cover.number) is some(debt)
    and cover.creditor == debt.creditor
    and cover.property == debt.property
    and cover.unrejected.units == unrejected_cents(debt, case.details.scheme)
}

pub spec fn draws_after(cover: Cover, earlier: [Cover], case: Case) -> Bool {
  value_left = match cover.property {
    some(id) => case.property(id).value.units - secured_on(earlier, id)
    none => 0
  }

  balance = opening_balance(cover.creditor, case) - secured_for(earlier, cover.creditor)
  cover.value_left.units == value_left and cover.balance.units == balance
}

// What holds of a case's pledges, in whatever order they're listed.
pub spec fn are_within_limits(covers: [Cover], case: Case) -> Bool {
  (every id, property in case.properties { secured_on(covers, id) <= property.value.units })
    and (every key, _ in case.creditors { secured_for(covers, key) <= opening_balance(key, case) })
    and (every it in covers { is_of_case(it, case) and leaves_no_more(it, covers, case) })
    and (every earlier in covers {
      every later in covers { waits_for(later, earlier, case) }
    })
}

// No more is left of its property and its creditor's balance than this pledge left of them.
pub spec fn leaves_no_more(cover: Cover, covers: [Cover], case: Case) -> Bool {
  balance = opening_balance(cover.creditor, case) - secured_for(covers, cover.creditor)
  balance <= cover.balance.units - cover.secured().units
    and if cover.property is some(id) {
      case.property(id).value.units - secured_on(covers, id)
        <= cover.value_left.units - cover.secured().units
    } else {
      cover.value_left == 0
    }
}

pub spec fn waits_for(later: Cover, earlier: Cover, case: Case) -> Bool {
  if later.property == earlier.property and is_pledged_earlier(earlier.number, later.number, case) {
    later.value_left.units <= earlier.value_left.units - earlier.secured().units
  }
}

pub fn secure(case: Case) -> List<Cover> {
  claim is_permutation(result.map(it => it.number), case.debts.keys())
  claim are_within_limits(result, case)

  // The earliest pledge is first, and each has exactly what those before it have left.
  claim every i in 1..result.size {
    is_pledged_earlier(result[i - 1].number, result[i].number, case)
  }

  claim every i in 0..result.size { draws_after(result[i], result[..i], case) }

  claimed = unrejected_totals(case)
  order = earliest_pledge_first(case)
  var tally = Tally {}
  for at, number in order {
    invariant tally.covers.map(it => it.number) == order[..at]
    invariant are_within_limits(tally.covers, case)
    invariant every i in 0..tally.covers.size {
      draws_after(tally.covers[i], tally.covers[..i], case)
    }

    cover = cover_next(number, claimed, tally, case)
    proof stays_within_limits(tally.covers, cover, case)
    tally.add(cover)
  }

  tally.covers
}

fn earliest_pledge_first(case: Case) -> List<Int> {
  claim is_permutation(result, case.debts.keys())
  claim every later in 0..result.size {
    every earlier in 0..later { is_pledged_earlier(result[earlier], result[later], case) }
  }

  case.debts.keys().sorted_by(number => (case.debt(number).pledge_day().day_number(), number))
}

fn unrejected_totals(case: Case) -> Map<Text, Usd> {
  claim every key: Text {
    (result.get(key) else 0).units == unrejected_total(case.debts.keys(), key, case)
  }

  var totals = Map<Text, Usd>()
  numbers = case.debts.keys()
  for at, number in numbers {
    invariant every key: Text {
      (totals.get(key) else 0).units == unrejected_total(numbers[..at], key, case)
    }

    debt = case.debt(number)
    totals.get_or_insert(debt.creditor, 0) += unrejected_part(debt, case.details.scheme)
  }

  totals
}

fn cover_next(number: Int, claimed: Map<Text, Usd>, earlier: Tally, case: Case) -> Cover {
  debt = case.debt(number)
  opening = max(0, (claimed.get(debt.creditor) else 0) - case.creditor_of(debt).owes_company)
  Cover {
    number,
    creditor: debt.creditor,
    property: debt.property,
    unrejected: unrejected_part(debt, case.details.scheme),
    value_left: if debt.property is some(id) {
      case.property(id).value - earlier.on(id)
    } else {
      0
    },
    balance: opening - earlier.held_by(debt.creditor),
  }
}

// The pledges that have been taken so far, with running totals of what they've secured.
type Tally {
  covers: List<Cover> = [],
  properties: Map<Int, Usd> = Map(),
  creditors: Map<Text, Usd> = Map(),
}
  claim every property: Int { @on(property).units == secured_on(@covers, property) }
  claim every creditor: Text { @held_by(creditor).units == secured_for(@covers, creditor) }

fn Tally.on(self, property: Int) -> Usd { @properties.get(property) else 0 }

fn Tally.held_by(self, creditor: Text) -> Usd { @creditors.get(creditor) else 0 }

fn Tally.add(edit self, cover: Cover) {
  claim @covers == old @covers + [cover]

  if cover.property is some(id) { @properties.get_or_insert(id, 0) += cover.secured() }
  @creditors.get_or_insert(cover.creditor, 0) += cover.secured()
  @covers.push(cover)
}

proof fn stays_within_limits(covers: [Cover], next: Cover, case: Case) {
  require are_within_limits(covers, case)
  require is_of_case(next, case) and draws_after(next, covers, case)
  require every it in covers { is_pledged_earlier(it.number, next.number, case) }
  claim are_within_limits(covers + [next], case)
}
