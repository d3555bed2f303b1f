// The last step of the ranking. A creditor's debt to the company comes off their lowest class
// first.
part of ranking

// Within a class it takes the claims in the order that they're given.
fn take_offsets(edit claims: List<Ranked>, case: Case) {
  proved require every it in claims { it.split == it.before_offset }
  proved require every it in claims { case.creditors.has(it.debt.creditor) }
  claim differ_in_offsets(old claims, claims)
  claim offsets_in_order(claims)
  claim every key, it in case.creditors { offset_total(claims, key) <= it.owes_company.units }
  claim every it in claims {
    it.split.unsecured() == 0
      or offset_total(claims, it.debt.creditor) == case.creditor_of(it.debt).owes_company.units
  }

  var taken = Map<Text, Usd>()
  for done, class in Class.all.reversed() {
    invariant differ_in_offsets(old claims, claims)
    invariant is_tallied(taken, claims, case)
    invariant is_offset_up_to(Class.all.size - done, 0, claims, case)
    invariant offsets_in_order(claims)

    offset_class(edit claims, edit taken, class, case)
  }
}

fn offset_class(edit claims: List<Ranked>, edit taken: Map<Text, Usd>, class: Class, case: Case) {
  proved require is_tallied(taken, claims, case) and offsets_in_order(claims)
  proved require is_offset_up_to(class.rank(), 0, claims, case)
  claim differ_in_offsets(old claims, claims)
  claim is_tallied(taken, claims, case) and offsets_in_order(claims)
  claim is_offset_up_to(class.rank() - 1, 0, claims, case)

  for at in 0..claims.size {
    invariant differ_in_offsets(old claims, claims)
    invariant is_tallied(taken, claims, case)
    invariant is_offset_up_to(class.rank(), at, claims, case)
    invariant offsets_in_order(claims)

    in_line = claims[at].in_class(class)
    if in_line == 0 { continue }
    edit total = taken.get_or_insert(claims[at].debt.creditor, 0)
    amount = min(in_line, case.creditor_of(claims[at].debt).owes_company - total)
    total += amount
    spec before = claims
    claims[at].take_offset(class, amount)
    proof stays_in_order(before, claims, at, class, amount.units, case)
  }
}

spec fn differ_in_offsets(before: [Ranked], after: [Ranked]) -> Bool {
  after.size == before.size and every i in 0..after.size { differs_in_offset(before[i], after[i]) }
}

spec fn differs_in_offset(before: Ranked, after: Ranked) -> Bool {
  after.number == before.number
    and after.debt == before.debt
    and after.deferral == before.deferral
    and after.cover == before.cover
    and after.left == before.left
    and after.before_offset == before.before_offset
}

spec fn is_less_by(before: Ranked, after: Ranked, class: Class, cents: Int) -> Bool {
  every other: Class {
    taken = if other == class { cents } else { 0 }
    after.in_class(other).units == before.in_class(other).units - taken
      and after.offset_in(other).units == before.offset_in(other).units + taken
  }
}

spec fn is_tallied(taken: Map<Text, Usd>, claims: [Ranked], case: Case) -> Bool {
  (every key: Text { (taken.get(key) else 0).units == offset_total(claims, key) })
    and (every key, it in case.creditors { offset_total(claims, key) <= it.owes_company.units })
    and (every it in claims { case.creditors.has(it.debt.creditor) })
}

// The offsets have been through every class below this rank, and `count` claims at it. Whatever
// they've left there belongs to a creditor whose offset is used up.
spec fn is_offset_up_to(rank: Int, count: Int, claims: [Ranked], case: Case) -> Bool {
  every i in 0..claims.size {
    every class: Class {
      if class.rank() > rank or (class.rank() == rank and i < count) {
        claims[i].in_class(class) == 0
          or offset_total(claims, claims[i].debt.creditor)
            == case.creditor_of(claims[i].debt).owes_company.units
      }
    }
  }
}

fn Ranked.take_offset(edit self, class: Class, amount: Amount) {
  require amount <= @in_class(class)
  claim differs_in_offset(old self, self) and @split.offset == old @split.offset + amount
  claim is_less_by(old self, self, class, amount.units)

  @split.offset += amount
  match class {
    :deferred => @split.deferred -= amount
    :ordinary => {
      // The days before the window are older than those over the cap.
      oldest = min(amount, @split.ordinary)
      @split.ordinary -= oldest
      @split.over_cap -= amount - oldest
    }
    else => @split.priority -= amount
  }
}

proof fn stays_in_order(
  before: [Ranked],
  after: [Ranked],
  at: Int,
  class: Class,
  cents: Int,
  case: Case,
) {
  require 0 <= at < before.size and after.size == before.size and cents >= 0
  require every i in 0..before.size { i == at or after[i] == before[i] }
  require after[at].debt == before[at].debt and is_less_by(before[at], after[at], class, cents)
  require offsets_in_order(before) and is_offset_up_to(class.rank(), at, before, case)
  require cents == 0
    or offset_total(before, before[at].debt.creditor)
      < case.creditor_of(before[at].debt).owes_company.units
  claim offsets_in_order(after)

  prove every i in 0..after.size {
    every other: Class {
      (before[i].in_class(other) != 0 or after[i].in_class(other) == 0)
        and (after[i].offset_in(other) == before[i].offset_in(other)
          or (i == at and other == class and cents > 0))
    }
  }
}
