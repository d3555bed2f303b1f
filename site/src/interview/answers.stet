// The answers to an interview, which may be unfinished, and the creditor and claim that they
// describe.
import time { Date }
import unicode
import ../rules/case { Case, Creditor }
import ../rules/debt { Debt }
import ../rules/money { Amount }
import ../rules/names { creditor_key }
import ../rules/period { Period }
import ../rules/scheme { Kind }
import ./naming { Naming }

// The answers that belong to the creditor, and so are the same for all their claims.
pub data Particulars {
  address: Text = "",
  is_insider: Bool = false,
  is_debtor: Bool = false,
  owes_company: Amount? = none,
}

pub fn Particulars.of(known: Creditor?) -> Particulars {
  creditor = known else return Particulars {}
  Particulars {
    address: creditor.address,
    is_insider: creditor.is_insider,
    is_debtor: creditor.owes_company > 0,
    owes_company: unless_zero(creditor.owes_company),
  }
}

// What an unknown name means, on the claim of a creditor who has others.
pub type Renaming = correction | move_alone

// What becomes of a property that loses its last pledge.
pub type Leftover = kept | removed

// `number` is the claim that's being changed, if it isn't a new one. A pledge with no `property` is
// of one that the case doesn't have yet. The details of a Yes are kept, unused, if it turns to No.
// `set_aside` has what was answered under an earlier name, with none standing for a new creditor.
// The last three answer the follow-ups, which are only asked as the claim is saved.
pub data Answers {
  number: Int? = none,
  name: Text = "",
  particulars: Particulars = Particulars {},
  set_aside: Map<Creditor?, Particulars> = Map(),
  kind: Kind? = none,
  amount: Amount? = none,
  description: Text = "",
  first_day: Date? = none,
  built_up: Bool = false,
  last_day: Date? = none,
  lodged_on: Date? = none,
  is_pledged: Bool = false,
  property: Int? = none,
  property_name: Text = "",
  property_value: Amount? = none,
  pledged_on: Date? = none,
  is_disputed: Bool = false,
  disputed: Amount? = none,
  dispute_reason: Text = "",
  is_dispute_final: Bool = false,
  renaming: Renaming? = none,
  is_handover_agreed: Bool = false,
  leftover: Leftover? = none,
}

pub fn Answers.for_claim(case: Case, number: Int) -> Answers {
  debt = case.debt(number)
  Answers {
    number,
    name: case.creditor_of(debt).name,
    particulars: Particulars.of(case.creditor_of(debt)),
    kind: debt.kind,
    amount: debt.amount,
    description: debt.description,
    first_day: debt.period.first,
    built_up: debt.period.days() > 1,
    last_day: debt.period.last,
    lodged_on: debt.lodged_on,
    is_pledged: debt.property is not none,
    property: debt.property,
    pledged_on: debt.pledged_on,
    is_disputed: debt.disputed > 0,
    disputed: unless_zero(debt.disputed),
    dispute_reason: debt.dispute_reason,
    is_dispute_final: debt.is_dispute_final,
  }
}

// A name can pass through other creditors' as it's typed, so the particulars that it leaves behind
// are kept until it comes back.
pub fn Answers.set_name(edit self, name: Str, case: Case) {
  left = @naming(case).creditor()
  @name = name
  reached = @naming(case).creditor()
  if reached == left { return }
  if @particulars != Particulars.of(left) { @set_aside[left] = @particulars }
  @particulars = @set_aside.swap_remove(reached) else Particulars.of(reached)
}

pub fn Answers.creditor(self) -> Creditor {
  Creditor {
    name: unicode.trim(@name),
    address: unicode.trim(@particulars.address),
    is_insider: @particulars.is_insider,
    owes_company: if @particulars.is_debtor { @particulars.owes_company else 0 } else { 0 },
  }
}

pub fn Answers.creditor_key(self) -> Text { creditor_key(@creditor().name) }

pub fn Answers.naming(self, case: Case) -> Naming { Naming.of(@creditor_key(), @number, case) }

// Returns none if there's no kind or amount. It leaves out the property, which may have no id yet.
pub fn Answers.debt(self, filed_on: Date) -> Debt? {
  kind = try @kind
  amount = try unless_zero(try @amount)
  usual_day = if kind == :costs { filed_on.plus_days(1) else filed_on } else { filed_on }
  first = @first_day else usual_day
  last = if @built_up and @last_day is some(day) and first < day { day } else { first }
  Debt {
    creditor: @creditor_key(),
    kind,
    description: unicode.trim(@description),
    amount,
    disputed: if @is_disputed { min(amount, @disputed else 0) } else { 0 },
    dispute_reason: if @is_disputed { unicode.trim(@dispute_reason) } else { "" },
    is_dispute_final: @is_disputed and @is_dispute_final,
    period: Period { first, last },
    lodged_on: @lodged_on else filed_on,
    pledged_on: if @is_pledged { @pledged_on } else { none },
  }
}

fn unless_zero(amount: Amount) -> Amount? {
  if amount == 0 { none } else { amount }
}
