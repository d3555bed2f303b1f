// Lemmas that every payment still has an owner after a change, and that a move can be taken back.
part of case

pub spec fn has_claim(debts: Map<Int, Debt>, key: Text) -> Bool {
  any _, debt in debts { debt.creditor == key }
}

// No payment needs to change hands while every creditor still has a claim.
proof fn same_claimants_keep_owners(
  rounds: [Round],
  debts: Map<Int, Debt>,
  changed: Map<Int, Debt>,
) {
  require are_accounted_for(rounds, debts)
  require every _, debt in debts { has_claim(changed, debt.creditor) }
  claim are_accounted_for(rounds, changed)
}

// Whoever loses their last claim has passed their payments to someone who has one, or had none.
proof fn transfer_keeps_owners(
  before: [Round],
  after: [Round],
  transfer: Transfer,
  debts: Map<Int, Debt>,
  changed: Map<Int, Debt>,
) {
  require are_accounted_for(before, debts)
  require keeps_record(before, after) and moves_rows(before, after, transfer)
  require every _, debt in debts {
    (transfer.is_whole and debt.creditor == transfer.from) or has_claim(changed, debt.creditor)
  }

  require if transfer.to is some(key) {
    has_claim(changed, key) or not has_claim(debts, transfer.from)
  } else {
    cents_paid(before, transfer.from) == 0
  }

  claim are_accounted_for(after, changed)

  prove every round in before {
    every it in round.payments {
      it.payee != transfer.from or it.amount.units <= cents_paid(before, transfer.from)
    }
  }
}

// Whatever else the two saves change, nobody gains or loses a cent that's been paid.
pub proof fn moving_back_restores_totals(
  case: Case,
  number: Int,
  other: Creditor,
  moved: Debt,
  own: Creditor,
  returned: Debt,
) {
  require case.debts.get(number) is some(debt) and returned.creditor == debt.creditor
  claim if after_saving(case, number, other, moved) returns away
      and after_saving(away, number, own, returned) returns back {
    every key: Text { cents_paid(back.rounds, key) == cents_paid(case.rounds, key) }
  }

  if after_saving(case, number, other, moved) returns away
      and after_saving(away, number, own, returned) returns back {
    if moved.creditor != returned.creditor {
      prove away.debts.get(number) == moved and back.debts.get(number) == returned
      prove every kept, it in case.debts { kept == number or back.debts.get(kept) == it }
      prove every _, it in back.debts { back.creditors.has(it.creditor) }
      prove if has_claim(case.debts, moved.creditor) { back.creditors.has(moved.creditor) }
      (from, to) = (returned.creditor, moved.creditor)
      out = Transfer { from, to, moved_claim: number, is_whole: not away.creditors.has(from) }
      home = Transfer {
        from: to,
        to: from,
        moved_claim: number,
        is_whole: not back.creditors.has(to),
      }

      proof moves_cancel(case.rounds, away.rounds, back.rounds, out, home, case.debts)
    }

    proof same_payees_same_totals(case.rounds, back.rounds)
  }
}

fn after_saving(take case: Case, number: Int, creditor: Creditor, debt: Debt) -> Case {
  _ = case.record(number, creditor, debt)
  case
}

spec fn has_same_payees(before: [Round], after: [Round]) -> Bool {
  keeps_record(before, after) and every i in 0..before.size {
    every j in 0..before[i].payments.size {
      after[i].payments[j].payee == before[i].payments[j].payee
    }
  }
}

proof fn same_payees_same_totals(before: [Round], after: [Round]) {
  require has_same_payees(before, after)
  claim every key: Text { cents_paid(after, key) == cents_paid(before, key) }
}

// If the claim was its new creditor's only one, they had no payments of their own to go back with
// it.
proof fn moves_cancel(
  before: [Round],
  away: [Round],
  back: [Round],
  out: Transfer,
  home: Transfer,
  debts: Map<Int, Debt>,
) {
  require keeps_record(before, away) and moves_rows(before, away, out)
  require keeps_record(away, back) and moves_rows(away, back, home)
  require out.moved_claim is not none and home.moved_claim == out.moved_claim
  require out.to == home.from and home.to == out.from
  require are_accounted_for(before, debts) and not (home.is_whole and has_claim(debts, home.from))
  claim has_same_payees(before, back)
}
