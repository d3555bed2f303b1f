// Chooses the questions that saving a changed claim asks, when the change could reach beyond it.
import ../rules/case { Case, Creditor, Property }
import ../rules/ledger { paid_to }
import ../rules/money { Usd }
import ../rules/names { creditor_key }
import ./answers { Answers }

// A creditor's last claim goes to another. `paid` is what the first has had.
pub data Handover { from: Creditor, to: Creditor, paid: Usd }

pub type FollowUp = renaming(Creditor) | handover(Handover) | leftover(Property)

// Returns what still has to be asked before these answers are saved.
pub fn follow_up(answers: Answers, case: Case) -> FollowUp? {
  naming = answers.naming(case)
  if answers.renaming is none and naming is :in_doubt(creditor) { return :renaming(creditor) }
  if not answers.is_handover_agreed and naming is :handover(from, to) {
    paid = paid_to(case.rounds, creditor_key(from.name))
    if paid > 0 or from.owes_company > 0 { return :handover(Handover { from, to, paid }) }
  }

  if answers.leftover is none and released_property(answers, case) is some(id) {
    return :leftover(case.property(id))
  }

  none
}

// Returns the property whose last pledge these answers take away.
pub fn released_property(answers: Answers, case: Case) -> Int? {
  number = try answers.number
  id = try (try case.debts.get(number)).property
  if answers.is_pledged and answers.property == id { return none }
  if case.debts.any((other, debt) => other != number and debt.property == id) { return none }
  id
}
