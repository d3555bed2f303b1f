// Ranks all the claims in a case, in three steps. The pledges are secured in their own order, the
// rest goes into classes with the oldest debt drawing first on a cap, and then offsets are taken.
import ./case { Case }
import ./debt { Debt }
import ./money { Amount, Usd }
import ./pledges { Cover, are_within_limits, is_pledged_earlier, secure }
import ./scheme { Class }
import ./split { Allowance, Deferral, Split, deferral_of, split_debt }

part ranking_lemmas
part ranking_offsets

// `cover` is what the earlier pledges had left for this claim, and `left` adds what the older
// claims had left of its cap.
pub type Ranked {
  pub readonly number: Int,
  pub readonly debt: Debt,
  pub readonly deferral: Deferral?,
  pub readonly cover: Cover,
  pub readonly left: Allowance,
  pub readonly before_offset: Split,
  pub readonly split: Split,
}
  // The rejected, offset and ranked parts add up to the claim.
  claim @split.rejected() + @split.offset + @split.secured + @split.unsecured() == @debt.amount
  claim @debt.kind.best_class.is_priority or @before_offset.priority == 0
  claim is_offset_from(@split, @before_offset)

// The offset is just what has come off the parts in line, and takes a class's oldest days first.
pub spec fn is_offset_from(after: Split, before: Split) -> Bool {
  after.disputed == before.disputed
    and after.after_filing == before.after_filing
    and after.secured == before.secured
    and after.priority <= before.priority
    and after.over_cap <= before.over_cap
    and after.ordinary <= before.ordinary
    and after.deferred <= before.deferred
    and after.offset == before.unsecured() - after.unsecured()
    and (after.over_cap == before.over_cap or after.ordinary == 0)
}

// How much of the claim ranks in a class.
pub fn Ranked.in_class(self, class: Class) -> Usd {
  // Only the part that the caps limit can reach a priority class.
  claim if class.is_priority and result > 0 {
    class == @debt.kind.best_class and result == @split.priority
  }

  claim if class == :deferred { result == @split.deferred }
  claim if class.is_priority and class == @debt.kind.best_class { result == @split.priority }

  part_in(class, @split, @debt)
}

// How much the offset has taken from the claim in a class.
pub fn Ranked.offset_in(self, class: Class) -> Usd {
  claim result >= 0

  part_in(class, @before_offset, @debt) - @in_class(class)
}

fn part_in(class: Class, split: Split, debt: Debt) -> Usd {
  match class {
    :ordinary => split.over_cap + split.ordinary
    :deferred => split.deferred
    else => if class == debt.kind.best_class { split.priority } else { 0 }
  }
}

pub spec fn priority_total(claims: [Ranked], creditor: Text, class: Class) -> Int {
  claims.sum(it => {
    is_counted = it.debt.creditor == creditor and it.debt.kind.best_class == class
    if is_counted { it.split.priority.units } else { 0 }
  })
}

// How much of a cap these claims have drawn, which an offset doesn't give back.
pub spec fn cap_total(claims: [Ranked], creditor: Text, class: Class) -> Int {
  claims.sum(it => {
    is_counted = it.debt.creditor == creditor and it.debt.kind.best_class == class
    if is_counted { it.before_offset.priority.units } else { 0 }
  })
}

pub spec fn offset_total(claims: [Ranked], creditor: Text) -> Int {
  claims.sum(it => if it.debt.creditor == creditor { it.split.offset.units } else { 0 })
}

pub spec fn secured_total(claims: [Ranked], property: Int) -> Int {
  claims.sum(it => if it.debt.property == some(property) { it.split.secured.units } else { 0 })
}

pub spec fn is_older(number: Int, other: Int, case: Case) -> Bool {
  day = case.debt(number).period.first.day_number()
  other_day = case.debt(other).period.first.day_number()
  day < other_day or (day == other_day and number < other)
}

pub spec fn draws_after(ranked: Ranked, older: [Ranked], case: Case) -> Bool {
  (debt, left, class) = (ranked.debt, ranked.left, ranked.debt.kind.best_class)
  match case.details.scheme.cap(class) {
    some(cap) =>
      left.cap is some(rest) and rest.units == cap.units - cap_total(older, debt.creditor, class)
    none => left.cap is none
  }
}

pub spec fn follows_scheme(ranked: Ranked, case: Case) -> Bool {
  (debt, scheme) = (ranked.debt, case.details.scheme)
  case.debts.get(ranked.number) == debt
    and ranked.deferral == deferral_of(debt, case.creditor_of(debt).is_insider, scheme)
    and ranked.cover.number == ranked.number
    and ranked.left.security == ranked.cover.secured()
    and ranked.before_offset == split_debt(debt, ranked.deferral, ranked.left, scheme)
}

// An offset comes off a part only once its creditor has nothing left in a lower class, or in the
// same class of a claim that's listed before it.
pub spec fn offsets_in_order(claims: [Ranked]) -> Bool {
  every i in 0..claims.size {
    every j in 0..claims.size {
      claims[i].debt.creditor != claims[j].debt.creditor
        or offsets_after(claims[i], claims[j], is_other_first: j < i)
    }
  }
}

spec fn offsets_after(one: Ranked, other: Ranked, is_other_first: Bool) -> Bool {
  every class: Class {
    every ahead: Class {
      is_ahead = ahead.rank() > class.rank() or (ahead == class and is_other_first)
      if is_ahead and one.offset_in(class) > 0 { other.in_class(ahead) == 0 }
    }
  }
}

pub fn rank(case: Case) -> List<Ranked> {
  // Every claim is ranked, once.
  claim is_permutation(result.map(it => it.number), case.debts.keys())
  claim every it in result { case.debts.get(it.number) == it.debt }

  // No creditor gets more than one cap, however many claims they make.
  claim every creditor: Text {
    priority_total(result, creditor, :wages) <= case.details.scheme.wage_cap.units
      and priority_total(result, creditor, :deposits) <= case.details.scheme.deposit_cap.units
  }

  // Nobody loses priority to a cap that they haven't had in full.
  claim every it in result {
    scheme = case.details.scheme
    it.split.over_cap == 0 or match it.debt.kind {
      :wages => priority_total(result, it.debt.creditor, :wages) == scheme.wage_cap.units
      :deposit => priority_total(result, it.debt.creditor, :deposits) == scheme.deposit_cap.units
      else => false
    }
  }

  // No debt to the company is offset twice, and no property secures more than it's worth.
  claim every key, it in case.creditors { offset_total(result, key) <= it.owes_company.units }
  claim every id, it in case.properties { secured_total(result, id) <= it.value.units }

  // Nobody has a part that can be paid while any of their debt to the company is still to offset.
  claim every it in result {
    it.split.secured + it.split.unsecured() == 0
      or offset_total(result, it.debt.creditor) == case.creditor_of(it.debt).owes_company.units
  }

  // Only a pledged debt is secured, and none of it is unsecured while its property has value left.
  claim every it in result {
    if it.debt.property is some(id) {
      it.split.unsecured() == 0 or secured_total(result, id) == case.property(id).value.units
    } else {
      it.split.secured == 0
    }
  }

  // No pledge is secured while an earlier one on that property has a part in line.
  claim every earlier in result {
    every later in result {
      if earlier.debt.property == later.debt.property
          and is_pledged_earlier(earlier.number, later.number, case) {
        later.split.secured == 0 or earlier.split.unsecured() == 0
      }
    }
  }

  // An offset costs a claim some of its security only if its creditor has nothing left in line.
  claim every it in result {
    it.split.secured == min(it.cover.unrejected, it.cover.value_left) or every other in result {
      other.debt.creditor != it.debt.creditor or other.split.unsecured() == 0
    }
  }

  // Each claim has the security that the order of the pledges gives it.
  claim is_permutation(result.map(it => it.cover), secure(case))
  claim every it in result { it.split.secured == it.cover.secured() }

  // The oldest debt is first, and each is split with exactly the cap that those before it have
  // left.
  claim every i in 1..result.size { is_older(result[i - 1].number, result[i].number, case) }
  claim every i in 0..result.size { draws_after(result[i], result[..i], case) }
  claim every it in result { follows_scheme(it, case) }
  claim offsets_in_order(result)

  covers = oldest_first(secure(case), case)
  proof limits_in_any_order(secure(case), covers, case)
  var claims = put_in_classes(covers, case)
  spec before = claims
  take_offsets(edit claims, case)
  proof offsets_keep_classes(before, claims, case)
  prove claims.map(it => it.cover) == covers
  proof caps_outlast_offsets(claims, case)
  proof pledges_outlast_offsets(claims, case)
  claims
}

fn oldest_first(covers: [Cover], case: Case) -> List<Cover> {
  proved require is_permutation(covers.map(it => it.number), case.debts.keys())
  claim is_permutation(result, covers)
  claim is_permutation(result.map(it => it.number), case.debts.keys())
  claim every i in 1..result.size { is_older(result[i - 1].number, result[i].number, case) }

  sorted = covers.sorted_by(it => (case.debt(it.number).period.first.day_number(), it.number))
  spec numbers = sorted.map(it => it.number)
  prove is_permutation(numbers, case.debts.keys())
  prove every i in 1..numbers.size { numbers[i - 1] != numbers[i] }
  sorted
}

fn put_in_classes(covers: [Cover], case: Case) -> List<Ranked> {
  claim result.map(it => it.cover) == covers
  claim every it in result { it.split == it.before_offset }
  claim is_in_classes(result, case)

  var tally = Tally {}
  for at, cover in covers {
    invariant tally.claims.map(it => it.cover) == covers[..at]
    invariant every it in tally.claims { it.split == it.before_offset }
    invariant every it in tally.claims { follows_scheme(it, case) }
    invariant every i in 0..tally.claims.size {
      draws_after(tally.claims[i], tally.claims[..i], case)
    }

    invariant is_within_caps(tally.claims, case)
    invariant every it in tally.claims { is_over_full_cap(it, tally.claims, case) }

    tally.add(rank_next(cover, tally, case))
  }

  tally.claims
}

// What the second step leaves true, which is all about the parts before the offset.
spec fn is_in_classes(claims: [Ranked], case: Case) -> Bool {
  (every it in claims {
    follows_scheme(it, case) and is_over_full_cap(it, claims, case)
  })
    and (every i in 0..claims.size { draws_after(claims[i], claims[..i], case) })
    and is_within_caps(claims, case)
}

spec fn is_within_caps(claims: [Ranked], case: Case) -> Bool {
  every creditor: Text {
    cap_total(claims, creditor, :wages) <= case.details.scheme.wage_cap.units
      and cap_total(claims, creditor, :deposits) <= case.details.scheme.deposit_cap.units
  }
}

spec fn is_over_full_cap(ranked: Ranked, claims: [Ranked], case: Case) -> Bool {
  class = ranked.debt.kind.best_class
  ranked.before_offset.over_cap == 0
    or case.details.scheme.cap(class) is some(cap)
      and cap_total(claims, ranked.debt.creditor, class) == cap.units
}

fn rank_next(cover: Cover, older: Tally, case: Case) -> Ranked {
  (debt, scheme) = (case.debt(cover.number), case.details.scheme)
  deferral = deferral_of(debt, case.creditor_of(debt).is_insider, scheme)
  class = debt.kind.best_class
  var left = Allowance { security: cover.secured() }
  if scheme.cap(class) is some(cap) { left.cap = cap - older.priority(debt.creditor, class) }
  split = split_debt(debt, deferral, left, scheme)
  Ranked { number: cover.number, debt, deferral, cover, left, before_offset: split, split }
}

// The claims that have been put in classes so far, with running totals of the caps they've drawn.
type Tally { claims: List<Ranked> = [], priorities: Map<(Text, Class), Usd> = Map() }
  claim every creditor: Text {
    every class: Class {
      @priority(creditor, class).units == cap_total(@claims, creditor, class)
    }
  }

fn Tally.priority(self, creditor: Text, class: Class) -> Usd {
  @priorities.get((creditor, class)) else 0
}

fn Tally.add(edit self, ranked: Ranked) {
  key = (ranked.debt.creditor, ranked.debt.kind.best_class)
  @priorities.get_or_insert(key, 0) += ranked.before_offset.priority
  @claims.push(ranked)
}
