// The answers to an interview, which may be unfinished, and how they become a claim.
import time { Date }
import unicode
import ../rules/case { Case, Creditor, Property }
import ../rules/debt { Debt }
import ../rules/ledger { cents_paid, keeps_record }
import ../rules/money { Amount }
import ../rules/names { creditor_key }
import ../rules/period { Period }
import ../rules/scheme { Kind }
import ./follow_ups { follow_up, released_property }
import ./naming { Naming }

// The answers that belong to the creditor, and so are the same for all their claims.
pub data Particulars {
  address: Text = "",
  is_insider: Bool = false,
  is_debtor: Bool = false,
  owes_company: Amount? = none,
}

pub fn Particulars.of(known: Creditor?) -> Particulars {
  creditor = known else return Particulars {}
  Particulars {
    address: creditor.address,
    is_insider: creditor.is_insider,
    is_debtor: creditor.owes_company > 0,
    owes_company: unless_zero(creditor.owes_company),
  }
}

// What an unknown name means, on the claim of a creditor who has others.
pub type Renaming = correction | move_alone

// What becomes of a property that loses its last pledge.
pub type Leftover = kept | removed

// `number` is the claim that's being changed, if it isn't a new one. A pledge with no `property` is
// of one that the case doesn't have yet. The details of a Yes are kept, unused, if it turns to No.
// `set_aside` has what was answered under an earlier name, with none standing for a new creditor.
// The last three answer the follow-ups, which are only asked as the claim is saved.
pub data Answers {
  number: Int? = none,
  name: Text = "",
  particulars: Particulars = Particulars {},
  set_aside: Map<Creditor?, Particulars> = Map(),
  kind: Kind? = none,
  amount: Amount? = none,
  description: Text = "",
  first_day: Date? = none,
  built_up: Bool = false,
  last_day: Date? = none,
  lodged_on: Date? = none,
  is_pledged: Bool = false,
  property: Int? = none,
  property_name: Text = "",
  property_value: Amount? = none,
  pledged_on: Date? = none,
  is_disputed: Bool = false,
  disputed: Amount? = none,
  dispute_reason: Text = "",
  is_dispute_final: Bool = false,
  renaming: Renaming? = none,
  is_handover_agreed: Bool = false,
  leftover: Leftover? = none,
}

pub fn Answers.for_claim(case: Case, number: Int) -> Answers {
  debt = case.debt(number)
  Answers {
    number,
    name: case.creditor_of(debt).name,
    particulars: Particulars.of(case.creditor_of(debt)),
    kind: debt.kind,
    amount: debt.amount,
    description: debt.description,
    first_day: debt.period.first,
    built_up: debt.period.days() > 1,
    last_day: debt.period.last,
    lodged_on: debt.lodged_on,
    is_pledged: debt.property is not none,
    property: debt.property,
    pledged_on: debt.pledged_on,
    is_disputed: debt.disputed > 0,
    disputed: unless_zero(debt.disputed),
    dispute_reason: debt.dispute_reason,
    is_dispute_final: debt.is_dispute_final,
  }
}

// A name can pass through other creditors' as it's typed, so the particulars that it leaves behind
// are kept until it comes back.
pub fn Answers.set_name(edit self, name: Str, case: Case) {
  left = @naming(case).creditor()
  @name = name
  reached = @naming(case).creditor()
  if reached == left { return }
  if @particulars != Particulars.of(left) { @set_aside[left] = @particulars }
  @particulars = @set_aside.swap_remove(reached) else Particulars.of(reached)
}

fn unless_zero(amount: Amount) -> Amount? {
  if amount == 0 { none } else { amount }
}

pub fn Answers.creditor_key(self) -> Text { creditor_key(@creditor().name) }

pub fn Answers.naming(self, case: Case) -> Naming { Naming.of(@creditor_key(), @number, case) }

// Puts the claim in the case and returns its number, or none if it has no kind or amount. Any other
// gap gets a harmless stand-in, for the sake of the preview, so check for problems before saving.
pub fn Answers.record_in(self, edit case: Case) -> Int? {
  claim case.details == (old case).details
  claim keeps_record((old case).rounds, case.rounds)

  // A property only goes if it loses its last pledge here, and the accountant chose to remove it.
  claim every id, property in (old case).properties {
    if @leftover == :removed and (old case).is_pledged(id) and not case.is_pledged(id) {
      not case.properties.has(id)
    } else {
      case.properties.get(id) == property
    }
  }

  // With nothing left to ask, none loses its last pledge without the accountant's choice.
  claim if follow_up(self, old case) is none and @leftover is none {
    every id, _ in (old case).properties { case.is_pledged(id) or not (old case).is_pledged(id) }
  }

  // The answers reach only the creditor whom they name, and the one who had the claim before.
  claim every number, other in (old case).debts {
    is_theirs = other.creditor == @creditor_key()
      or @number is some(changed) and (old case).debts.get(changed)?.creditor == other.creditor
    is_theirs
      or case.debts.get(number) == other
        and case.creditors.get(other.creditor) == (old case).creditors.get(other.creditor)
  }

  // Even those creditors' other claims stay, and can only change whose name they're under.
  claim every number, other in (old case).debts {
    some(number) == @number
      or case.debts.get(number) == other
      or case.debts.get(number) == Debt { ..other, creditor: @creditor_key() }
  }

  // With nothing left to ask, only a correction puts another claim under a different creditor.
  claim if follow_up(self, old case) is none and @renaming != :correction {
    every number, other in (old case).debts {
      some(number) == @number or case.debts.get(number) == other
    }
  }

  // With nothing left to ask, it takes a yes to fold a creditor into another if they've been paid
  // or owe the company.
  claim if follow_up(self, old case) is none and not @is_handover_agreed {
    every number, other in (old case).debts {
      if case.debts.get(number) is some(now) and (old case).creditors.has(now.creditor) {
        case.creditors.has(other.creditor)
          or cents_paid((old case).rounds, other.creditor) == 0
            and (old case).creditors.get(other.creditor)?.owes_company == 0
      }
    }
  }

  // A claim that moves alone keeps its number, and leaves every other claim's creditor as they
  // were.
  claim if result is some(moved) and @renaming == :move_alone {
    if @naming(old case) is :in_doubt(left) {
      @number == moved
        and case.debts.get(moved)?.creditor == @creditor_key()
        and case.creditors.get(@creditor_key()) == parted_from(left, @creditor())
        and every number, other in (old case).debts {
          number == moved
            or case.debts.get(number) == other
              and case.creditors.get(other.creditor) == (old case).creditors.get(other.creditor)
        }
    }
  }

  var debt = try @debt(case.details.scheme.filed_on)
  released = released_property(self, case)
  if @is_pledged { debt.property = @pledge(edit case) }

  var creditor = @creditor()
  match @naming(case) {
    :new_creditor => {}
    :further_claim(known) | :move(known) | :handover(_, known) => creditor.name = known.name
    :in_doubt(left) if @renaming == :move_alone => creditor = parted_from(left, creditor)
    :respelling(own) | :correction(own) | :in_doubt(own) => {
      case.rename_creditor(creditor_key(own.name), creditor)
    }
  }

  prove every id, _ in (old case).properties {
    (debt.property == id) == (@is_pledged and @property == id)
  }

  recorded = case.record(@number, creditor, debt)
  proof only_released_is_unpledged(self, old case, case, recorded)
  if @leftover == :removed and released is some(id) { case.remove_property(id) }
  recorded
}

// The interview began with the old creditor's details, so only those that differ are the new one's.
fn parted_from(left: Creditor, answered: Creditor) -> Creditor {
  Creditor {
    name: answered.name,
    address: if answered.address == unicode.trim(left.address) { "" } else { answered.address },
    is_insider: answered.is_insider and not left.is_insider,
    owes_company: if answered.owes_company == left.owes_company {
      0
    } else {
      answered.owes_company
    },
  }
}

fn Answers.creditor(self) -> Creditor {
  Creditor {
    name: unicode.trim(@name),
    address: unicode.trim(@particulars.address),
    is_insider: @particulars.is_insider,
    owes_company: if @particulars.is_debtor { @particulars.owes_company else 0 } else { 0 },
  }
}

fn Answers.debt(self, filed_on: Date) -> Debt? {
  kind = try @kind
  amount = try unless_zero(try @amount)
  usual_day = if kind == :costs { filed_on.plus_days(1) else filed_on } else { filed_on }
  first = @first_day else usual_day
  last = if @built_up and @last_day is some(day) and first < day { day } else { first }
  Debt {
    creditor: @creditor_key(),
    kind,
    description: unicode.trim(@description),
    amount,
    disputed: if @is_disputed { min(amount, @disputed else 0) } else { 0 },
    dispute_reason: if @is_disputed { unicode.trim(@dispute_reason) } else { "" },
    is_dispute_final: @is_disputed and @is_dispute_final,
    period: Period { first, last },
    lodged_on: @lodged_on else filed_on,
    pledged_on: if @is_pledged { @pledged_on } else { none },
  }
}

fn Answers.pledge(self, edit case: Case) -> Int? {
  if @property is some(id) {
    return if case.properties.has(id) { id } else { none }
  }

  name = if @property_name.is_blank() { "not yet named" } else { unicode.trim(@property_name) }
  case.set_property(none, Property { name, value: try @property_value })
}

proof fn only_released_is_unpledged(answers: Answers, before: Case, after: Case, recorded: Int) {
  require answers.number == recorded
    or not before.debts.has(recorded)
      and every number, _ in before.debts { answers.number != number }
  require every number, debt in before.debts {
    number == recorded or after.debts.get(number) is some(kept) and kept.property == debt.property
  }

  require every number, _ in after.debts { number == recorded or before.debts.has(number) }
  require after.debts.get(recorded) is some(debt) and every id, _ in before.properties {
    (debt.property == id) == (answers.is_pledged and answers.property == id)
  }

  claim every id: Int {
    (before.is_pledged(id) and not after.is_pledged(id))
      == (released_property(answers, before) == id)
  }
}
