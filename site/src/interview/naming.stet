// What the name that's typed in an interview means. The form, the follow-ups and the save all go by
// this.
import ../rules/case { Case, Creditor }

pub type Naming =
  // A new claim, under a name that the case doesn't know, or one that it does.
  | new_creditor
  | further_claim(Creditor)
  // A changed claim, under its own creditor's name in any spelling.
  | respelling(Creditor)
  // A changed claim, under a name that the case doesn't know. That corrects its creditor's name,
  // but if they have other claims it could also mean that this one is someone else's.
  | correction(Creditor)
  | in_doubt(Creditor)
  // A changed claim, under another creditor's name. It's a handover if the old one has no other.
  | move(to: Creditor)
  | handover(from: Creditor, to: Creditor)

// `key` is the typed name's, and `changed` is the claim that's being changed, if any.
pub fn Naming.of(key: Str, changed: Int?, case: Case) -> Naming {
  named = case.creditors.get(key)
  if changed is some(number) and case.debts.get(number) is some(debt) {
    own = case.creditor_of(debt)
    if debt.creditor == key { return :respelling(own) }
    return match (named, case.is_last_claim(number)) {
      (none, true) => :correction(own)
      (none, false) => :in_doubt(own)
      (some(other), true) => :handover(own, other)
      (some(other), false) => :move(other)
    }
  }

  if named is some(known) { :further_claim(known) } else { :new_creditor }
}

// Returns the creditor in the case whom the answers are about. A name that's in doubt stands for
// the old creditor until the claim is saved.
pub fn Naming.creditor(self) -> Creditor? {
  match self {
    :new_creditor => none
    :further_claim(known) | :move(known) | :handover(_, known) => known
    :respelling(own) | :correction(own) | :in_doubt(own) => own
  }
}
