// Brings an open interview up to date with what another tab has saved.
import ../rules/case { Case, Creditor }
import ../rules/debt { Debt }
import ../rules/names { creditor_key }
import ./answers { Answers, Particulars }

// Returns whether another tab has changed or moved a claim. Renaming its creditor does neither.
pub fn is_claim_changed(number: Int, before: Case, after: Case) -> Bool {
  (some(was), some(now)) = (before.debts.get(number), after.debts.get(number)) else return false
  name = new_name(before.creditor_of(was), before, after) else return now != was
  now != Debt { ..was, creditor: creditor_key(name) }
}

// Takes in what another tab has saved, apart from a change to the claim itself.
pub fn catch_up(edit answers: Answers, before: Case, after: Case) {
  was = answers.naming(before).creditor()

  // A different name that's been typed here is an answer too, and stays.
  if before.creditors.get(answers.creditor_key()) is some(creditor) {
    if new_name(creditor, before, after) is some(name) { answers.name = name }
  }

  // What's known of a creditor still holds once their last claim has gone, but not in another case.
  now = answers.naming(after).creditor()
  if now is not none or after.details.company != before.details.company {
    take_changes(edit answers.particulars, from: Particulars.of(was), to: Particulars.of(now))
  }

  // In a case that's just been opened, the same id can belong to a different property.
  if answers.property is some(id) and after.properties.get(id) is some(listed) {
    if before.properties.get(id)?.name != listed.name {
      answers = Answers { ..answers, property: none, property_name: "", property_value: none }
    }
  }
}

// Leaves alone whatever is the same in both, which may have been typed here.
fn take_changes(edit shown: Particulars, from: Particulars, to: Particulars) {
  if to.address != from.address { shown.address = to.address }
  if to.is_insider != from.is_insider { shown.is_insider = to.is_insider }
  if to.owes_company != from.owes_company {
    shown.is_debtor = to.is_debtor
    shown.owes_company = to.owes_company
  }
}

// Returns what a creditor has been renamed to, if they have.
fn new_name(creditor: Creditor, before: Case, after: Case) -> Text? {
  if after.details.company != before.details.company { return none }
  key = creditor_key(creditor.name)
  for number, debt in after.debts {
    if before.debts.get(number)?.creditor != key { continue }

    // A claim has only been moved if its creditor is still there, or its new one already was.
    is_moved = after.creditors.has(key) or before.creditors.has(debt.creditor)
    if debt.creditor != key and is_moved { continue }
    name = after.creditor_of(debt).name
    if name != creditor.name { return name }
  }

  none
}
