// Proves that withdrawing disputes never adds to the general fund, though it can move security from
// one pledge to another. So a round that's within its limit is within the fund as it's estimated.
import ./case { Case, keeps_estate }
import ./debt { Debt }
import ./estimate { left_by_properties }
import ./pledges {
  Cover, draws_after, is_of_case, is_pledged_earlier, opening_balance, secure, secured_for,
  secured_on, unrejected_total,
}
import ./ranking { rank, secured_total }
import ./scheme { Scheme }
import ./split { unrejected_cents }

pub proof fn withdrawal_adds_nothing(case: Case) {
  claim general_fund(case.with_disputes_withdrawn()) <= general_fund(case)

  leaves_no_more(case, case.with_disputes_withdrawn())
}

// In cents, as `estimate_case` claims it to be.
pub spec fn general_fund(case: Case) -> Int {
  case.details.free_money.units + left_by_properties(case, rank(case))
}

// The cases differ only in that less is disputed in the second.
spec fn disputes_less(case: Case, after: Case) -> Bool {
  keeps_estate(case, after)
    and identical(after.creditors, case.creditors)
    and after.debts.keys() == case.debts.keys()
    and every number, debt in case.debts {
      after.debts.get(number) == debt or after.debts.get(number) == Debt { ..debt, disputed: 0 }
    }
}

proof fn leaves_no_more(case: Case, after: Case) {
  require disputes_less(case, after)
  claim left_by_properties(after, rank(after)) <= left_by_properties(case, rank(case))

  (covers, later) = (secure(case), secure(after))
  pledges_keep_their_order(case, after)
  pledges_match(covers, later, case, after)
  balances_follow_claims(covers, later, case, after)
  prove are_drawn_in_turn(covers, case)
  prove are_drawn_in_turn(later, after)
  secures_no_less(covers, later, case, after, covers.size)
  ranks_as_secured(case)
  ranks_as_secured(after)
  prove every id: Int {
    secured_total(rank(case), id) <= secured_total(rank(after), id)
  }
}

proof fn ranks_as_secured(case: Case) {
  claim every id: Int {
    secured_total(rank(case), id) == secured_on(secure(case), id)
  }

  prove every it in rank(case) {
    secure(case).has(it.cover) and it.cover.property == it.debt.property
  }

  prove every id: Int {
    secured_total(rank(case), id) == secured_on(rank(case).map(it => it.cover), id)
  }
}

spec fn pledge_day(number: Int, case: Case) -> Int {
  if case.debts.get(number) is some(debt) {
    (debt.pledged_on else debt.period.first).day_number()
  } else {
    0
  }
}

spec fn comes_first(number: Int, other: Int, case: Case) -> Bool {
  (day, other_day) = (pledge_day(number, case), pledge_day(other, case))
  day < other_day or (day == other_day and number < other)
}

proof fn pledges_are_sorted(case: Case) {
  spec numbers = secure(case).map(it => it.number)
  claim every i in 1..numbers.size { comes_first(numbers[i - 1], numbers[i], case) }
}

proof fn one_order(one: [Int], other: [Int], case: Case) {
  require is_permutation(one, other)
  require every i in 1..one.size { comes_first(one[i - 1], one[i], case) }
  require every i in 1..other.size { comes_first(other[i - 1], other[i], case) }
  claim one == other

  permutation_sorted(one, other, (a, b) => comes_first(a, b, case))
}

proof fn pledges_keep_their_order(case: Case, after: Case) {
  require disputes_less(case, after)
  claim secure(case).map(it => it.number) == secure(after).map(it => it.number)

  prove every number: Int { pledge_day(number, case) == pledge_day(number, after) }

  pledges_are_sorted(case)
  pledges_are_sorted(after)
  one_order(secure(case).map(it => it.number), secure(after).map(it => it.number), case)
}

// The same pledges are in the same order, and none has less that's unrejected.
spec fn are_matched(covers: [Cover], later: [Cover]) -> Bool {
  covers.size == later.size and every i in 0..covers.size {
    covers[i].creditor == later[i].creditor
      and covers[i].property == later[i].property
      and covers[i].unrejected <= later[i].unrejected
  }
}

proof fn withdrawal_rejects_no_more(debt: Debt, scheme: Scheme) {
  claim unrejected_cents(debt, scheme) <= unrejected_cents(Debt { ..debt, disputed: 0 }, scheme)
}

proof fn pledges_match(covers: [Cover], later: [Cover], case: Case, after: Case) {
  require disputes_less(case, after) and covers.map(it => it.number) == later.map(it => it.number)
  require (every it in covers { is_of_case(it, case) })
    and every it in later { is_of_case(it, after) }
  claim are_matched(covers, later)

  prove every i in 0..covers.size { covers[i].unrejected <= later[i].unrejected } by {
    withdrawal_rejects_no_more(case.debts[covers[i].number], case.details.scheme)
  }
}

spec fn claimed_by(covers: [Cover], creditor: Text) -> Int {
  covers.sum(it => if it.creditor == creditor { it.unrejected.units } else { 0 })
}

proof fn covers_add_up(covers: [Cover], key: Text, case: Case) {
  require is_permutation(covers.map(it => it.number), case.debts.keys())
  require every it in covers { is_of_case(it, case) }
  claim claimed_by(covers, key) == unrejected_total(case.debts.keys(), key, case)

  prove claimed_by(covers, key) == unrejected_total(covers.map(it => it.number), key, case)
}

spec fn balances_follow(covers: [Cover], later: [Cover], case: Case, after: Case) -> Bool {
  every key, _ in case.creditors {
    after.creditors.has(key)
      and (opening_balance(key, case) == 0
        or opening_balance(key, after) - opening_balance(key, case)
          >= claimed_by(later, key) - claimed_by(covers, key))
  }
}

proof fn balances_follow_claims(covers: [Cover], later: [Cover], case: Case, after: Case) {
  require identical(after.creditors, case.creditors)
  require is_permutation(covers.map(it => it.number), case.debts.keys())
  require is_permutation(later.map(it => it.number), after.debts.keys())
  require (every it in covers { is_of_case(it, case) })
    and every it in later { is_of_case(it, after) }
  claim balances_follow(covers, later, case, after)

  prove every key: Text {
    claimed_by(covers, key) == unrejected_total(case.debts.keys(), key, case)
  } by {
    covers_add_up(covers, key, case)
  }
}

spec fn are_drawn_in_turn(covers: [Cover], case: Case) -> Bool {
  every i in 0..covers.size {
    is_of_case(covers[i], case) and draws_after(covers[i], covers[..i], case)
  }
}

proof fn gains_add_up(covers: [Cover], later: [Cover], key: Text, count: Int) {
  require 0 <= count <= covers.size and are_matched(covers, later)
  claim claimed_by(later[..count], key) - claimed_by(covers[..count], key)
    <= claimed_by(later, key) - claimed_by(covers, key)

  if count < covers.size { gains_add_up(covers, later, key, count + 1) }
}

// No property ever has more value left. Nor does a creditor's security grow by more than their
// claims have, until their balance is used up.
proof fn secures_no_less(covers: [Cover], later: [Cover], case: Case, after: Case, count: Int) {
  require 0 <= count <= covers.size and are_matched(covers, later)
  require identical(after.properties, case.properties)
  require are_drawn_in_turn(covers, case) and are_drawn_in_turn(later, after)
  require balances_follow(covers, later, case, after)
  claim every id: Int {
    secured_on(covers[..count], id) <= secured_on(later[..count], id)
  }

  claim every key, _ in case.creditors {
    secured_for(covers[..count], key) == opening_balance(key, case)
      or secured_for(later[..count], key) - secured_for(covers[..count], key)
        <= claimed_by(later[..count], key) - claimed_by(covers[..count], key)
  }

  if count > 0 {
    at = count - 1
    secures_no_less(covers, later, case, after, at)
    (was, now, key) = (covers[at], later[at], covers[at].creditor)
    gains_add_up(covers, later, key, at)
    prove case.creditors.has(key)
      and draws_after(was, covers[..at], case)
      and draws_after(now, later[..at], after)
    prove secured_for(covers[..at], key) >= 0

    // This pledge finds no more value and no less balance, so it leaves no more value.
    prove now.value_left <= was.value_left
    prove was.balance == 0 or now.balance >= was.balance
    prove now.value_left.units - now.secured().units <= was.value_left.units - was.secured().units
  }
}
