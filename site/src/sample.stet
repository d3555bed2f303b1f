// The made-up case that a first visit opens with. Between them, its claims meet every rule.
import time { Date }
import ./rules/case { Case, Creditor, Details, Property }
import ./rules/debt { Debt }
import ./rules/money { Amount }
import ./rules/names { creditor_key }
import ./rules/period { Period }
import ./rules/scheme { Kind, Scheme }

pub fn sample_case() -> Case {
  var case = Case(Details {
    company: "Harbor & Pine Furniture",
    accountant: "Imogen Marsh",
    free_money: 90_920,
    scheme: Scheme { filed_on: date("2026-09-30"), claims_due: date("2026-12-15") },
  })

  add_people(edit case)
  add_secured_creditors(edit case)
  add_others(edit case)
  case
}

fn add_people(edit case: Case) {
  dana = Creditor { name: "Dana Ruiz", address: "14 Alder Street\nPort Ansel", owes_company: 1_200 }
  add(edit case, dana, debt(:wages, "Unpaid salary", 21_100, "2026-03-04", until: "2026-09-30"))
  add(edit case, dana, debt(:wages, "Holiday pay", 2_400, "2026-09-30"))

  tom = Creditor { name: "Tom Okafor" }
  add(edit case, tom, debt(:wages, "Unpaid wages", 6_800, "2026-08-01", until: "2026-09-30"))

  priya = Creditor { name: "Priya Nair" }
  add(edit case, priya, debt(:deposit, "Deposit on a dining set", 4_500, "2026-07-18"))

  walter = Creditor { name: "Walter Pine", is_insider: true }
  add(edit case, walter, debt(:loan, "Director’s loan", 25_000, "2026-02-02"))
}

fn add_secured_creditors(edit case: Case) {
  var loan = debt(:loan, "Term loan", 150_000, "2023-05-15")
  loan.property = case.set_property(none, Property { name: "Workshop machinery", value: 120_000 })
  add(edit case, Creditor { name: "First Coastal Bank" }, loan)

  var timber = debt(:trade, "Oak and walnut boards", 64_000, "2026-06-12")
  timber.property = case.set_property(none, Property { name: "Delivery truck", value: 18_000 })
  timber.disputed = 4_000
  timber.dispute_reason = "Invoice 2291 was billed twice."
  add(edit case, Creditor { name: "Northwood Timber", owes_company: 6_000 }, timber)

  var lease = debt(:loan, "Forklift finance", 7_000, "2024-11-01")
  lease.property = case.set_property(none, Property { name: "Forklift", value: 9_500 })
  add(edit case, Creditor { name: "Lakeside Leasing" }, lease)
}

fn add_others(edit case: Case) {
  revenue = Creditor { name: "State Revenue Office" }
  add(edit case, revenue, debt(:tax, "Sales tax", 22_000, "2026-01-01", until: "2026-09-30"))
  add(edit case, revenue, debt(:penalty, "Late filing penalty", 3_300, "2026-08-20"))

  landlord = Creditor { name: "Quayside Properties" }
  add(edit case, landlord, debt(:trade, "Showroom rent", 24_600, "2026-07-01", until: "2026-10-31"))

  fees = debt(:costs, "Accountant’s fees", 14_000, "2026-10-01", until: "2026-11-13")
  add(edit case, Creditor { name: "Marsh & Bell" }, fees)

  var freight = debt(:trade, "Deliveries", 4_300, "2026-09-08")
  freight.lodged_on = date("2026-12-22")
  add(edit case, Creditor { name: "Brightline Freight" }, freight)
}

fn add(edit case: Case, creditor: Creditor, unowned: Debt) {
  _ = case.record(none, creditor, Debt { ..unowned, creditor: creditor_key(creditor.name) })
}

fn debt(kind: Kind, description: Str, amount: Amount, from: Str, until: Str? = none) -> Debt {
  period = Period { first: date(from), last: date(until else from) }
  Debt { creditor: "", kind, description, amount, period, lodged_on: date("2026-11-16") }
}

fn date(text: Str) -> Date { Date.parse(text) else panic("the sample has a wrong date") }
