// Values that the tests of the rules share.
import json
import time { Date }
import ../interview/answers { Answers, Renaming }
import ../interview/saving { record_answers }
import ../sample { sample_case }
import ./case { Case, Creditor, Details }
import ./debt { Debt }
import ./ledger { Round }
import ./money { Amount }
import ./names { creditor_key }
import ./period { Period }
import ./proposal { propose }
import ./scheme { Kind, Scheme }

// The first version of the page saved this. It has "J.P. Hart" and "JP Hart" as two creditors.
pub const case_v1: Str = embed "golden/case_v1.json"

// The second version saved this. It has "Ali Yılmaz" and "ALİ YILMAZ" as two creditors.
pub const case_v2: Str = embed "golden/case_v2.json"

// The third version saved the sample like this, before a pledge could have a date.
pub const case_v3: Str = embed "golden/case_v3.json"

// The fourth version saved this, with a round from before there was a least payment.
pub const case_v4: Str = embed "golden/case_v4.json"

// The fifth version saved the sample like this, after a round of $80,000 and a move of Tom Okafor's
// claim 3 to Dana Ruiz.
pub const case_v5: Str = embed "golden/case_v5.json"

pub fn date(text: Str) -> Date { Date.parse(text) else panic("that isn't a date") }

pub fn day(text: Str) -> Period { span(text, text) }

pub fn span(first: Str, last: Str) -> Period { Period { first: date(first), last: date(last) } }

// Its window for wages opens on January 1, 2026.
pub fn june_scheme() -> Scheme {
  Scheme { filed_on: date("2026-06-30"), claims_due: date("2026-09-30") }
}

// A claim that's inside every window, and was lodged in time.
pub fn debt_for(kind: Kind, amount: Amount, creditor: Str = "ann") -> Debt {
  Debt { creditor, kind, amount, period: day("2026-06-01"), lodged_on: date("2026-07-15") }
}

// The same for the sample, whose dates are later.
pub fn new_debt(kind: Kind, amount: Amount, creditor: Str, arose: Str = "2026-09-01") -> Debt {
  Debt { ..debt_for(kind, amount, creditor), period: day(arose), lodged_on: date("2026-11-16") }
}

pub fn case_with(free_money: Amount) -> Case {
  Case(Details { company: "Acme", accountant: "Bea Count", free_money, scheme: june_scheme() })
}

// Takes `debt.creditor` as the creditor's name.
pub fn lodge(edit case: Case, debt: Debt, owes_company: Amount = 0) {
  name = debt.creditor
  _ = case.record(
    none,
    Creditor { name, owes_company },
    Debt { ..debt, creditor: creditor_key(name) },
  )
}

// Saves a claim under another name as an interview does, and reads the case back as a reload does.
pub fn record_under(edit case: Case, number: Int, name: Str, renaming: Renaming? = none) {
  var answers = Answers { ..Answers.for_claim(case, number), renaming }
  answers.set_name(name, case)
  _ = record_answers(answers, edit case)
  case = json.decode<Case>(json.encode(case))
}

pub fn pay(edit case: Case, on: Str, amount: Amount, least_payment: Amount = 0) -> Round {
  proposal = propose(case, date(on), amount, least_payment) catch _ {
    panic("the round was refused")
  }

  _ = proposal.record_in(edit case)
  proposal.round
}

// The sample, after a first round of $80,000.
pub fn paid_sample() -> Case {
  var case = sample_case()
  _ = pay(edit case, "2027-01-15", 80_000)
  case
}

// The same, after a second of $1,000. Dana's $15.76 and Priya's $3.24 are under its least of $25.
pub fn waiting_sample() -> Case {
  var case = paid_sample()
  _ = pay(edit case, "2027-02-15", 1_000, least_payment: 25)
  case
}
