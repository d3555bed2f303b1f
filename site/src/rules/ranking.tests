import ./case { Property }
import ./fixtures { case_with, date, day, debt_for, lodge, span }
import ./scheme { Kind }

test "one cap covers all of a creditor's claims, oldest first, and nobody else's" {
  var case = case_with(0)
  lodge(edit case, debt_for(:wages, 9_000))
  lodge(edit case, Debt { ..debt_for(:wages, 10_000), period: day("2026-05-01") })
  lodge(edit case, debt_for(:wages, 9_000, creditor: "bo"))
  lodge(edit case, debt_for(:deposit, 3_000.01))
  expect rank(case).map(it => (it.number, it.split)) == [
    (2, Split { priority: 10_000 }),
    (1, Split { priority: 5_000, over_cap: 4_000 }),
    (3, Split { priority: 9_000 }),
    (4, Split { priority: 3_000, over_cap: 0.01 }),
  ]
}

test "a creditor's debt to the company is offset once" {
  var case = case_with(0)
  for _ in 0..3 { lodge(edit case, debt_for(:trade, 100), owes_company: 130) }
  expect rank(case).map(it => it.split.offset) == [100, 30, 0]
}

test "two creditors share a property, and with no dates the older debt comes first" {
  var case = case_with(0)
  van = case.set_property(none, Property { name: "Van", value: 900 })
  lodge(edit case, Debt { ..debt_for(:loan, 500), property: van })
  lodge(edit case, Debt {
    ..debt_for(:loan, 700, creditor: "bo"),
    property: van,
    period: day("2025-01-01"),
  })

  expect rank(case).map(it => (it.number, it.split))
    == [(2, Split { secured: 700 }), (1, Split { secured: 200, ordinary: 300 })]
}

// Ranks a case of one claim, on a property of this value.
fn split_alone(debt: Debt, owes_company: Amount, value: Amount = 0) -> Split {
  var case = case_with(0)
  van = case.set_property(none, Property { name: "Van", value })
  lodge(edit case, Debt { ..debt, property: van }, owes_company)
  rank(case)[0].split
}

test "a dispute, security, a cap and an offset each take their part in turn" {
  debt = Debt { ..debt_for(:wages, 30_000), disputed: 1_000 }
  expect split_alone(debt, owes_company: 2_000, value: 4_000)
    == Split { disputed: 1_000, offset: 2_000, secured: 4_000, priority: 15_000, over_cap: 8_000 }
}

test "an offset larger than the claim takes only what was admitted" {
  debt = Debt { ..debt_for(:trade, 500), disputed: 100 }
  expect split_alone(debt, owes_company: 900, value: 50) == Split { disputed: 100, offset: 400 }
}

test "an offset takes the days before the window first" {
  debt = Debt { ..debt_for(:wages, 100), period: span("2025-12-30", "2026-01-01") }
  expect split_alone(debt, owes_company: 70) == Split { offset: 70, priority: 30 }
}

test "a late claim keeps its offset and security" {
  late = Debt { ..debt_for(:tax, 100), lodged_on: date("2026-10-01") }
  expect split_alone(late, owes_company: 10, value: 20)
    == Split { offset: 10, secured: 20, deferred: 70 }
}

test "an offset climbs the classes from deferred to costs" {
  owes_company = each(1..=6)
  var case = case_with(0)
  for kind in [Kind.wages, :deposit, :tax, :trade, :penalty] { lodge(edit case, debt_for(kind, 1)) }
  fees = Debt { ..debt_for(:costs, 1), period: day("2026-07-01") }
  lodge(edit case, fees, owes_company: Usd.units(owes_company * 100))
  expect rank(case).filter(it => it.split.offset == 1).map(it => it.number).sorted()
    == [5, 4, 3, 2, 1, 6][..owes_company].sorted()
}
