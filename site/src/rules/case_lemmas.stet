// Lemmas that every payment still has an owner after a claim has moved or gone.
part of case

pub spec fn has_claim(debts: Map<Int, Debt>, key: Text) -> Bool {
  any _, debt in debts { debt.creditor == key }
}

// Whoever loses their last claim has handed their payments to someone who has one, or had none.
proof fn stays_accounted_for(
  before: [Round],
  after: [Round],
  from: Text,
  to: Text?,
  debts: Map<Int, Debt>,
  changed: Map<Int, Debt>,
) {
  require are_accounted_for(before, debts) and changes_payees(before, after, from, to)
  require every _, debt in debts { debt.creditor == from or has_claim(changed, debt.creditor) }
  require if to is some(key) {
    has_claim(changed, key) or not has_claim(debts, from)
  } else {
    cents_paid(before, from) == 0
  }

  claim are_accounted_for(after, changed)

  prove every round in before {
    every it in round.payments {
      it.payee != from or it.amount.units <= cents_paid(before, from)
    }
  }
}

proof fn still_accounted_for(rounds: [Round], debts: Map<Int, Debt>, changed: Map<Int, Debt>) {
  require are_accounted_for(rounds, debts)
  require every _, debt in debts { has_claim(changed, debt.creditor) }
  claim are_accounted_for(rounds, changed)
}
