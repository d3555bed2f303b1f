// What saving an interview may do to a case, and the lemmas that its proof needs.
part of saving

// The answers reach only the creditor whom they name, and the one who had the claim before.
spec fn reaches_only_two_creditors(answers: Answers, before: Case, after: Case) -> Bool {
  every number, other in before.debts {
    is_theirs = other.creditor == answers.creditor_key()
      or answers.number is some(changed) and before.debts.get(changed)?.creditor == other.creditor
    is_theirs or keeps_claim_and_creditor(number, other, before, after)
  }
}

// Even those creditors' other claims stay, and can only change whose name they're under.
spec fn other_claims_only_change_name(answers: Answers, before: Case, after: Case) -> Bool {
  every number, other in before.debts {
    some(number) == answers.number
      or after.debts.get(number) == other
      or after.debts.get(number) == Debt { ..other, creditor: answers.creditor_key() }
  }
}

spec fn keeps_other_claims(answers: Answers, before: Case, after: Case) -> Bool {
  every number, other in before.debts {
    some(number) == answers.number or after.debts.get(number) == other
  }
}

// The claim keeps its number, and leaves every other claim and its creditor as they were.
spec fn moves_alone(
  moved: Int,
  left: Creditor,
  answers: Answers,
  before: Case,
  after: Case,
) -> Bool {
  answers.number == moved
    and after.debts.get(moved)?.creditor == answers.creditor_key()
    and after.creditors.get(answers.creditor_key()) == parted_from(left, answers.creditor())
    and every number, other in before.debts {
      number == moved or keeps_claim_and_creditor(number, other, before, after)
    }
}

spec fn keeps_claim_and_creditor(number: Int, debt: Debt, before: Case, after: Case) -> Bool {
  after.debts.get(number) == debt
    and after.creditors.get(debt.creditor) == before.creditors.get(debt.creditor)
}

// No creditor is folded into another if they've been paid or owe the company.
spec fn hands_over_no_payment_or_debt(before: Case, after: Case) -> Bool {
  every number, other in before.debts {
    if after.debts.get(number) is some(now) and before.creditors.has(now.creditor) {
      after.creditors.has(other.creditor)
        or cents_paid(before.rounds, other.creditor) == 0
          and before.creditors.get(other.creditor)?.owes_company == 0
    }
  }
}

// No property loses its last pledge.
spec fn keeps_property_pledged(before: Case, after: Case) -> Bool {
  every id, _ in before.properties { after.is_pledged(id) or not before.is_pledged(id) }
}

// A property only goes if it loses its last pledge here, and the accountant chose to remove it.
spec fn removes_property_just_if_chosen(answers: Answers, before: Case, after: Case) -> Bool {
  every id, property in before.properties {
    if answers.leftover == :removed and before.is_pledged(id) and not after.is_pledged(id) {
      not after.properties.has(id)
    } else {
      after.properties.get(id) == property
    }
  }
}

proof fn only_released_is_unpledged(answers: Answers, before: Case, after: Case, recorded: Int) {
  require answers.number == recorded
    or not before.debts.has(recorded)
      and every number, _ in before.debts { answers.number != number }
  require every number, debt in before.debts {
    number == recorded or after.debts.get(number) is some(kept) and kept.property == debt.property
  }

  require every number, _ in after.debts { number == recorded or before.debts.has(number) }
  require after.debts.get(recorded) is some(debt) and every id, _ in before.properties {
    (debt.property == id) == (answers.is_pledged and answers.property == id)
  }

  claim every id: Int {
    (before.is_pledged(id) and not after.is_pledged(id))
      == (released_property(answers, before) == id)
  }
}
