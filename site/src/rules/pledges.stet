// The first step of the ranking. The earliest pledge draws first on its property, and on what its
// creditor is owed beyond their own debt to the company.
import ./case { Case }
import ./money { Amount, Usd }
import ./split { unrejected_part }

// The three amounts that limit a claim's security. `value_left` and `balance` are what the earlier
// pledges have left, and a claim with no pledge has no value to draw on.
pub data Cover {
  number: Int,
  creditor: Text,
  property: Int?,
  unrejected: Amount,
  value_left: Amount,
  balance: Usd,
} where balance >= 0

pub fn Cover.secured(self) -> Amount {
  claim result <= @unrejected and result <= @value_left and result <= @balance
  claim result == @unrejected or result == @value_left or result == @balance

  min(@balance, min(@unrejected, @value_left))
}

pub spec fn is_pledged_earlier(number: Int, other: Int, case: Case) -> Bool {
  (debt, other_debt) = (case.debt(number), case.debt(other))
  day = (debt.pledged_on else debt.period.first).day_number()
  other_day = (other_debt.pledged_on else other_debt.period.first).day_number()
  day < other_day or (day == other_day and number < other)
}

pub spec fn secured_on(covers: [Cover], property: Int) -> Int {
  covers.sum(it => if it.property == some(property) { it.secured().units } else { 0 })
}

pub spec fn secured_for(covers: [Cover], creditor: Text) -> Int {
  covers.sum(it => if it.creditor == creditor { it.secured().units } else { 0 })
}

pub spec fn unrejected_total(numbers: [Int], creditor: Text, case: Case) -> Int {
  numbers.sum(number => {
    debt = case.debt(number)
    if debt.creditor == creditor { unrejected_part(debt, case.details.scheme).units } else { 0 }
  })
}

// All of a creditor's unrejected claims, less their whole debt to the company.
pub spec fn opening_balance(creditor: Text, case: Case) -> Int {
  claimed = unrejected_total(case.debts.keys(), creditor, case)
  max(0, claimed - case.creditors[creditor].owes_company.units)
}

pub spec fn is_of_case(cover: Cover, case: Case) -> Bool {
  case.debts.get(cover.number) is some(debt)
    and cover.creditor == debt.creditor
    and cover.property == debt.property
    and cover.unrejected == unrejected_part(debt, case.details.scheme)
}

pub spec fn draws_after(cover: Cover, earlier: [Cover], case: Case) -> Bool {
  value_left = match cover.property {
    some(id) => case.property(id).value.units - secured_on(earlier, id)
    none => 0
  }

  balance = opening_balance(cover.creditor, case) - secured_for(earlier, cover.creditor)
  cover.value_left.units == value_left and cover.balance.units == balance
}

pub fn secure(case: Case) -> List<Cover> {
  claim is_permutation(result.map(it => it.number), case.debts.keys())
  claim every it in result { is_of_case(it, case) }

  // The earliest pledge is first, and each has exactly what those before it have left.
  claim every i in 1..result.size {
    is_pledged_earlier(result[i - 1].number, result[i].number, case)
  }

  claim every i in 0..result.size { draws_after(result[i], result[..i], case) }

  var covers = List<Cover>()
  var balances = opening_balances(case)
  var values = Map.of(case.properties.keys(), id => (id, case.property(id).value))
  for number in earliest_pledge_first(case) {
    debt = case.debt(number)
    cover = Cover {
      number,
      creditor: debt.creditor,
      property: debt.property,
      unrejected: unrejected_part(debt, case.details.scheme),
      value_left: if debt.property is some(id) { values[id] } else { 0 },
      balance: balances[debt.creditor],
    }

    if debt.property is some(id) { values[id] -= cover.secured() }
    balances[debt.creditor] -= cover.secured()
    covers.push(cover)
  }

  covers
}

fn earliest_pledge_first(case: Case) -> List<Int> {
  case.debts.keys().sorted_by(number => (case.debt(number).pledge_day().day_number(), number))
}

fn opening_balances(case: Case) -> Map<Text, Usd> {
  var claimed = Map<Text, Usd>()
  for number in case.debts.keys() {
    debt = case.debt(number)
    claimed.get_or_insert(debt.creditor, 0) += unrejected_part(debt, case.details.scheme)
  }

  Map.of(claimed.keys(), key => (key, max(0, claimed[key] - case.creditors[key].owes_company)))
}
