// Puts an interview's answers in the case.
import unicode
import ../rules/case { Case, Creditor, Property, keeps_all_but_property, keeps_estate }
import ../rules/debt { Debt }
import ../rules/ledger { cents_paid, keeps_record }
import ../rules/names { creditor_key }
import ./answers { Answers }
import ./follow_ups { follow_up, released_property }

part saving_spec

// Returns the claim's number, or none if it has no kind or amount. Any other gap gets a harmless
// stand-in, for the sake of the preview, so check for problems before saving.
//
// README.md gives these claims in the same order, under "Saving an interview".
pub fn record_answers(answers: Answers, edit case: Case) -> Int? {
  spec has_nothing_to_ask = follow_up(answers, old case) is none

  claim case.details == (old case).details and keeps_record((old case).rounds, case.rounds)
  claim reaches_only_two_creditors(answers, old case, case)
  claim other_claims_only_change_name(answers, old case, case)
  claim if has_nothing_to_ask and answers.renaming != :correction {
    keeps_other_claims(answers, old case, case)
  }

  claim if result is some(moved) and answers.renaming == :move_alone {
    if answers.naming(old case) is :in_doubt(left) {
      moves_alone(moved, left, answers, old case, case)
    }
  }

  claim if has_nothing_to_ask and not answers.is_handover_agreed {
    hands_over_no_payment_or_debt(old case, case)
  }

  claim if has_nothing_to_ask and answers.leftover is none {
    keeps_property_pledged(old case, case)
  }

  claim removes_property_just_if_chosen(answers, old case, case)

  var debt = try answers.debt(case.details.scheme.filed_on)
  released = released_property(answers, case)
  if answers.is_pledged { debt.property = pledge(answers, edit case) }

  creditor = settle_name(answers, edit case)
  prove every id, _ in (old case).properties {
    (debt.property == id) == (answers.is_pledged and answers.property == id)
  }

  recorded = case.record(answers.number, creditor, debt)

  // These hold here, and removing a property below leaves the claims and creditors alone.
  prove reaches_only_two_creditors(answers, old case, case)
  prove other_claims_only_change_name(answers, old case, case)
  prove if has_nothing_to_ask and not answers.is_handover_agreed {
    hands_over_no_payment_or_debt(old case, case)
  }

  prove every id, property in (old case).properties { case.properties.get(id) == property }
  proof only_released_is_unpledged(answers, old case, case, recorded)
  if answers.leftover == :removed and released is some(id) { case.remove_property(id) }
  recorded
}

// Corrects a creditor's name if the answers call for that, and returns whom the claim goes under.
fn settle_name(answers: Answers, edit case: Case) -> Creditor {
  claim creditor_key(result.name) == answers.creditor_key()
  claim keeps_estate(old case, case) and keeps_record((old case).rounds, case.rounds)
  claim case.debts.keys() == (old case).debts.keys()
  claim reaches_only_two_creditors(answers, old case, case)
  claim other_claims_only_change_name(answers, old case, case)
  claim match answers.naming(old case) {
    :new_creditor | :further_claim(_) | :move(_) | :handover(_, _) => identical(case, old case)
    :in_doubt(left) if answers.renaming == :move_alone => {
      identical(case, old case) and result == parted_from(left, answers.creditor())
    }
    :in_doubt(_) => true
    :respelling(_) | :correction(_) => keeps_other_claims(answers, old case, case)
  }

  answered = answers.creditor()
  match answers.naming(case) {
    :new_creditor => answered
    :further_claim(known) | :move(known) | :handover(_, known) => {
      Creditor { ..answered, name: known.name }
    }
    :in_doubt(left) if answers.renaming == :move_alone => parted_from(left, answered)
    :respelling(own) | :correction(own) | :in_doubt(own) => {
      case.rename_creditor(creditor_key(own.name), answered)
      answered
    }
  }
}

// The interview began with the old creditor's details, so only those that differ are the new one's.
fn parted_from(left: Creditor, answered: Creditor) -> Creditor {
  Creditor {
    name: answered.name,
    address: if answered.address == unicode.trim(left.address) { "" } else { answered.address },
    is_insider: answered.is_insider and not left.is_insider,
    owes_company: if answered.owes_company == left.owes_company {
      0
    } else {
      answered.owes_company
    },
  }
}

fn pledge(answers: Answers, edit case: Case) -> Int? {
  claim keeps_all_but_property(old case, case)

  if answers.property is some(id) {
    return if case.properties.has(id) { id } else { none }
  }

  name = if answers.property_name.is_blank() {
    "not yet named"
  } else {
    unicode.trim(answers.property_name)
  }

  case.set_property(none, Property { name, value: try answers.property_value })
}
