// Lemmas that every payment still has an owner after a claim has moved or gone.
part of case

pub spec fn has_claim(debts: Map<Int, Debt>, key: Text) -> Bool {
  any _, debt in debts { debt.creditor == key }
}

// Whoever loses their last claim has handed their payments to someone who has one, or had none.
proof fn stays_accounted_for(
  before: [Round],
  after: [Round],
  from: Text,
  to: Text?,
  debts: Map<Int, Debt>,
  changed: Map<Int, Debt>,
) {
  require are_accounted_for(before, debts) and changes_payees(before, after, from, to)
  require every _, debt in debts { debt.creditor == from or has_claim(changed, debt.creditor) }
  require if to is some(key) {
    has_claim(changed, key) or not has_claim(debts, from)
  } else {
    cents_paid(before, from) == 0
  }

  claim are_accounted_for(after, changed)

  prove every round in before {
    every it in round.payments {
      it.payee != from or it.amount.units <= cents_paid(before, from)
    }
  }
}

proof fn still_accounted_for(rounds: [Round], debts: Map<Int, Debt>, changed: Map<Int, Debt>) {
  require are_accounted_for(rounds, debts)
  require every _, debt in debts { has_claim(changed, debt.creditor) }
  claim are_accounted_for(rounds, changed)
}

proof fn moves_accounted_for(
  before: [Round],
  after: [Round],
  move: Move,
  debts: Map<Int, Debt>,
  changed: Map<Int, Debt>,
) {
  require are_accounted_for(before, debts) and has_claim(changed, move.to)
  require keeps_record(before, after) and follows_move(before, after, move)
  require every _, debt in debts {
    (move.is_last and debt.creditor == move.from) or has_claim(changed, debt.creditor)
  }

  claim are_accounted_for(after, changed)
}

spec fn has_same_payees(before: [Round], after: [Round]) -> Bool {
  keeps_record(before, after) and every i in 0..before.size {
    every j in 0..before[i].payments.size {
      after[i].payments[j].payee == before[i].payments[j].payee
    }
  }
}

proof fn same_payees_same_totals(before: [Round], after: [Round]) {
  require has_same_payees(before, after)
  claim every key: Text { cents_paid(after, key) == cents_paid(before, key) }
}

// If the claim was its new creditor's only one, they had no payments of their own to go back with
// it.
proof fn moves_cancel(
  before: [Round],
  away: [Round],
  back: [Round],
  out: Move,
  home: Move,
  debts: Map<Int, Debt>,
) {
  require keeps_record(before, away) and follows_move(before, away, out)
  require keeps_record(away, back) and follows_move(away, back, home)
  require (home.number, home.from, home.to) == (out.number, out.to, out.from)
  require are_accounted_for(before, debts) and not (home.is_last and has_claim(debts, out.to))
  claim has_same_payees(before, back)
}
