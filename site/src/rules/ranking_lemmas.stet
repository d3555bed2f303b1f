// Lemmas that carry what each step of the ranking leaves true through the steps after it.
part of ranking

proof fn limits_in_any_order(covers: [Cover], sorted: [Cover], case: Case) {
  require is_permutation(sorted, covers) and are_within_limits(covers, case)
  claim are_within_limits(sorted, case)

  prove every id: Int {
    pledges.secured_on(sorted, id) == pledges.secured_on(covers, id)
  }

  prove every key: Text {
    pledges.secured_for(sorted, key) == pledges.secured_for(covers, key)
  }

  prove every it in sorted { covers.has(it) }
}

proof fn offsets_keep_classes(before: [Ranked], after: [Ranked], case: Case) {
  require differ_in_offsets(before, after) and is_in_classes(before, case)
  claim is_in_classes(after, case)

  prove every count in 0..=after.size {
    every key: Text {
      every class: Class {
        cap_total(after[..count], key, class) == cap_total(before[..count], key, class)
      }
    }
  }
}

// What's over a cap is ordinary, so while any is left, no offset has reached the part under it.
proof fn caps_outlast_offsets(claims: [Ranked], case: Case) {
  require offsets_in_order(claims)
  claim every key: Text {
    every class: Class {
      priority_total(claims, key, class) <= cap_total(claims, key, class)
    }
  }

  claim every it in claims {
    (key, class) = (it.debt.creditor, it.debt.kind.best_class)
    it.split.over_cap == 0 or priority_total(claims, key, class) == cap_total(claims, key, class)
  }

  prove every it in claims {
    every other in claims {
      if it.split.over_cap > 0 and other.debt.creditor == it.debt.creditor {
        other.split.priority == other.before_offset.priority
      }
    }
  }
}

spec fn in_line_total(claims: [Ranked], creditor: Text) -> Int {
  claims.sum(it => if it.debt.creditor == creditor { it.split.unsecured().units } else { 0 })
}

spec fn has_its_cover(ranked: Ranked) -> Bool {
  ranked.cover.creditor == ranked.debt.creditor
    and ranked.cover.property == ranked.debt.property
    and ranked.cover.secured() == ranked.split.secured
    and ranked.cover.unrejected == ranked.debt.amount - ranked.split.rejected()
}

proof fn creditor_adds_up(claims: [Ranked], key: Text, case: Case) {
  require every it in claims {
    has_its_cover(it) and it.cover.number == it.number and pledges.is_of_case(it.cover, case)
  }

  claim pledges.unrejected_total(claims.map(it => it.number), key, case)
    == pledges.secured_for(claims.map(it => it.cover), key)
      + offset_total(claims, key)
      + in_line_total(claims, key)
}

// The balance keeps back just what the offset then takes, so a creditor whose balance has stopped a
// pledge has nothing left in line.
proof fn pledges_outlast_offsets(claims: [Ranked], case: Case) {
  spec covers = claims.map(it => it.cover)

  require is_permutation(claims.map(it => it.number), case.debts.keys())
  require are_within_limits(covers, case)
  require every it in claims { follows_scheme(it, case) }
  require every key, it in case.creditors { offset_total(claims, key) <= it.owes_company.units }
  require every it in claims {
    it.split.unsecured() == 0
      or offset_total(claims, it.debt.creditor) == case.creditor_of(it.debt).owes_company.units
  }

  claim every it in claims { has_its_cover(it) }
  claim every id: Int { secured_total(claims, id) == pledges.secured_on(covers, id) }
  claim every it in claims {
    it.split.secured == 0
      or offset_total(claims, it.debt.creditor) == case.creditor_of(it.debt).owes_company.units
  }

  claim every it in claims {
    every other in claims {
      if it.split.secured == it.cover.balance and other.debt.creditor == it.debt.creditor {
        other.split.unsecured() == 0
      }
    }
  }

  prove every it in claims { pledges.is_of_case(it.cover, case) and has_its_cover(it) }
  prove every key, _ in case.creditors { balance_meets_offset(claims, key, case) } by {
    creditor_adds_up(claims, key, case)
    prove pledges.unrejected_total(case.debts.keys(), key, case)
      == pledges.unrejected_total(claims.map(it => it.number), key, case)
    prove offset_total(claims, key) == case.creditors[key].owes_company.units
      or in_line_total(claims, key) == 0
  }

  prove every it in claims {
    it.split.secured.units <= pledges.secured_for(covers, it.debt.creditor)
      and it.split.unsecured().units <= in_line_total(claims, it.debt.creditor)
  }

  prove every it in claims {
    it.split.secured != it.cover.balance or in_line_total(claims, it.debt.creditor) == 0
  }
}

spec fn balance_meets_offset(claims: [Ranked], key: Text, case: Case) -> Bool {
  secured = pledges.secured_for(claims.map(it => it.cover), key)
  (secured == 0 or offset_total(claims, key) == case.creditors[key].owes_company.units)
    and (secured < pledges.opening_balance(key, case) or in_line_total(claims, key) == 0)
}
