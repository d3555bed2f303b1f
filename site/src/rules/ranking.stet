// Ranks all the claims in a case. A creditor's offset and caps, and a property's value, are shared
// among several claims, and the oldest debt draws on them first.
import ./case { Case }
import ./debt { Debt }
import ./money { Usd }
import ./scheme { Class }
import ./split { Allowance, Deferral, Split, deferral_of, split_debt }

// `left` is what the older claims had left for this one.
pub type Ranked {
  pub readonly number: Int,
  pub readonly debt: Debt,
  pub readonly deferral: Deferral?,
  pub readonly left: Allowance,
  pub readonly split: Split,
}
  // The rejected, offset and ranked parts add up to the claim.
  claim @split.rejected() + @split.offset + @split.secured + @split.unsecured() == @debt.amount
  claim @debt.kind.best_class.is_priority or @split.priority == 0

// How much of the claim ranks in a class.
pub fn Ranked.in_class(self, class: Class) -> Usd {
  // Only the part that the caps limit can reach a priority class.
  claim if class.is_priority and result > 0 {
    class == @debt.kind.best_class and result == @split.priority
  }

  claim if class == :deferred { result == @split.deferred }
  claim if class.is_priority and class == @debt.kind.best_class { result == @split.priority }

  match class {
    :ordinary => @split.over_cap + @split.ordinary
    :deferred => @split.deferred
    else => if class == @debt.kind.best_class { @split.priority } else { 0 }
  }
}

pub spec fn priority_total(claims: [Ranked], creditor: Text, class: Class) -> Int {
  claims.sum(it => {
    is_counted = it.debt.creditor == creditor and it.debt.kind.best_class == class
    if is_counted { it.split.priority.units } else { 0 }
  })
}

pub spec fn offset_total(claims: [Ranked], creditor: Text) -> Int {
  claims.sum(it => if it.debt.creditor == creditor { it.split.offset.units } else { 0 })
}

pub spec fn secured_total(claims: [Ranked], property: Int) -> Int {
  claims.sum(it => if it.debt.property == some(property) { it.split.secured.units } else { 0 })
}

pub spec fn is_older(number: Int, other: Int, case: Case) -> Bool {
  day = case.debt(number).period.first.day_number()
  other_day = case.debt(other).period.first.day_number()
  day < other_day or (day == other_day and number < other)
}

pub spec fn draws_after(ranked: Ranked, older: [Ranked], case: Case) -> Bool {
  (debt, left, class) = (ranked.debt, ranked.left, ranked.debt.kind.best_class)
  offset = case.creditor_of(debt).owes_company.units - offset_total(older, debt.creditor)
  security = match debt.property {
    some(id) => case.property(id).value.units - secured_total(older, id)
    none => 0
  }

  has_rest_of_cap = match case.details.scheme.cap(class) {
    some(cap) => left.cap is some(rest)
      and rest.units == cap.units - priority_total(older, debt.creditor, class)
    none => left.cap is none
  }

  left.offset.units == offset and left.security.units == security and has_rest_of_cap
}

pub spec fn follows_scheme(ranked: Ranked, case: Case) -> Bool {
  (debt, scheme) = (ranked.debt, case.details.scheme)
  ranked.deferral == deferral_of(debt, case.creditor_of(debt).is_insider, scheme)
    and ranked.split == split_debt(debt, ranked.deferral, ranked.left, scheme)
}

pub fn rank(case: Case) -> List<Ranked> {
  // Every claim is ranked, once.
  claim is_permutation(result.map(it => it.number), case.debts.keys())
  claim every it in result { case.debts.get(it.number) == it.debt }

  // No creditor gets more than one cap, however many claims they make.
  claim every creditor: Text {
    priority_total(result, creditor, :wages) <= case.details.scheme.wage_cap.units
      and priority_total(result, creditor, :deposits) <= case.details.scheme.deposit_cap.units
  }

  // Nobody loses priority to a cap that they haven't had in full.
  claim every it in result {
    scheme = case.details.scheme
    it.split.over_cap == 0 or match it.debt.kind {
      :wages => priority_total(result, it.debt.creditor, :wages) == scheme.wage_cap.units
      :deposit => priority_total(result, it.debt.creditor, :deposits) == scheme.deposit_cap.units
      else => false
    }
  }

  // No debt to the company is offset twice, and no property secures more than it's worth.
  claim every key, it in case.creditors { offset_total(result, key) <= it.owes_company.units }
  claim every id, it in case.properties { secured_total(result, id) <= it.value.units }

  // Nobody has a part that can be paid while any of their debt to the company is still to offset.
  claim every it in result {
    it.split.secured + it.split.unsecured() == 0
      or offset_total(result, it.debt.creditor) == case.creditor_of(it.debt).owes_company.units
  }

  // Only a pledged debt is secured, and none of it is unsecured while its property has value left.
  claim every it in result {
    if it.debt.property is some(id) {
      it.split.unsecured() == 0 or secured_total(result, id) == case.property(id).value.units
    } else {
      it.split.secured == 0
    }
  }

  // The oldest debt is first, and each is split with exactly what those before it have left.
  claim every i in 1..result.size { is_older(result[i - 1].number, result[i].number, case) }
  claim every i in 0..result.size { draws_after(result[i], result[..i], case) }
  claim every it in result { follows_scheme(it, case) }

  var tally = Tally {}
  order = oldest_first(case)
  for at, number in order {
    invariant tally.claims.map(it => it.number) == order[..at]
    invariant tally.is_within_limits(case)
    invariant every it in tally.claims { it.split.over_cap == 0 or tally.is_at_cap(it.debt, case) }
    invariant every it in tally.claims { tally.leaves_nothing_unused(it, case) }
    invariant every i in 0..tally.claims.size {
      draws_after(tally.claims[i], tally.claims[..i], case)
    }

    invariant every it in tally.claims { follows_scheme(it, case) }

    tally.add(rank_next(number, tally, case))
  }

  tally.claims
}

fn oldest_first(case: Case) -> List<Int> {
  claim is_permutation(result, case.debts.keys())
  claim every i in 1..result.size { is_older(result[i - 1], result[i], case) }

  case.debts.keys().sorted_by(number => (case.debt(number).period.first.day_number(), number))
}

fn rank_next(number: Int, older: Tally, case: Case) -> Ranked {
  debt = case.debt(number)
  scheme = case.details.scheme
  deferral = deferral_of(debt, case.creditor_of(debt).is_insider, scheme)
  left = older.allowance_for(debt, case)
  Ranked { number, debt, deferral, left, split: split_debt(debt, deferral, left, scheme) }
}

// The claims that have been ranked so far, with running totals of what they've drawn.
type Tally {
  claims: List<Ranked> = [],
  offsets: Map<Text, Usd> = Map(),
  securities: Map<Int, Usd> = Map(),
  priorities: Map<(Text, Class), Usd> = Map(),
}
  claim every creditor: Text { @offset(creditor).units == offset_total(@claims, creditor) }
  claim every property: Int { @secured(property).units == secured_total(@claims, property) }
  claim every creditor: Text {
    every class: Class {
      @priority(creditor, class).units == priority_total(@claims, creditor, class)
    }
  }

fn Tally.offset(self, creditor: Text) -> Usd { @offsets.get(creditor) else 0 }

fn Tally.secured(self, property: Int) -> Usd { @securities.get(property) else 0 }

fn Tally.priority(self, creditor: Text, class: Class) -> Usd {
  @priorities.get((creditor, class)) else 0
}

fn Tally.add(edit self, ranked: Ranked) {
  (debt, split) = (ranked.debt, ranked.split)
  @offsets.get_or_insert(debt.creditor, 0) += split.offset
  if debt.property is some(id) { @securities.get_or_insert(id, 0) += split.secured }
  @priorities.get_or_insert((debt.creditor, debt.kind.best_class), 0) += split.priority
  @claims.push(ranked)
}

fn Tally.allowance_for(self, debt: Debt, case: Case) -> Allowance {
  class = debt.kind.best_class
  var left = Allowance { offset: case.creditor_of(debt).owes_company - @offset(debt.creditor) }
  if debt.property is some(id) { left.security = case.property(id).value - @secured(id) }
  if case.details.scheme.cap(class) is some(cap) {
    left.cap = cap - @priority(debt.creditor, class)
  }

  left
}

spec fn Tally.is_within_limits(self, case: Case) -> Bool {
  scheme = case.details.scheme
  (every key: Text { @priority(key, :wages) <= scheme.wage_cap })
    and (every key: Text { @priority(key, :deposits) <= scheme.deposit_cap })
    and (every key, creditor in case.creditors { @offset(key) <= creditor.owes_company })
    and (every id, property in case.properties { @secured(id) <= property.value })
}

spec fn Tally.is_at_cap(self, debt: Debt, case: Case) -> Bool {
  class = debt.kind.best_class
  case.details.scheme.cap(class) is some(cap) and @priority(debt.creditor, class) == cap
}

spec fn Tally.leaves_nothing_unused(self, ranked: Ranked, case: Case) -> Bool {
  (debt, split) = (ranked.debt, ranked.split)
  (split.secured + split.unsecured() == 0
      or @offset(debt.creditor) == case.creditor_of(debt).owes_company)
    and if debt.property is some(id) {
      split.unsecured() == 0 or @secured(id) == case.property(id).value
    } else {
      split.secured == 0
    }
}
