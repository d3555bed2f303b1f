import ./case { Property }
import ./fixtures { case_with, day, debt_for, lodge }

test "one cap covers all of a creditor's claims, oldest first, and nobody else's" {
  var case = case_with(0)
  lodge(edit case, debt_for(:wages, 9_000))
  lodge(edit case, Debt { ..debt_for(:wages, 10_000), period: day("2026-05-01") })
  lodge(edit case, debt_for(:wages, 9_000, creditor: "bo"))
  lodge(edit case, debt_for(:deposit, 3_000.01))
  expect rank(case).map(it => (it.number, it.split)) == [
    (2, Split { priority: 10_000 }),
    (1, Split { priority: 5_000, over_cap: 4_000 }),
    (3, Split { priority: 9_000 }),
    (4, Split { priority: 3_000, over_cap: 0.01 }),
  ]
}

test "a creditor's debt to the company is offset once" {
  var case = case_with(0)
  for _ in 0..3 { lodge(edit case, debt_for(:trade, 100), owes_company: 130) }
  expect rank(case).map(it => it.split.offset) == [100, 30, 0]
}

test "two creditors share a property, and the older debt comes first" {
  var case = case_with(0)
  van = case.set_property(none, Property { name: "Van", value: 900 })
  lodge(edit case, Debt { ..debt_for(:loan, 500), property: van })
  lodge(edit case, Debt {
    ..debt_for(:loan, 700, creditor: "bo"),
    property: van,
    period: day("2025-01-01"),
  })

  expect rank(case).map(it => (it.number, it.split))
    == [(2, Split { secured: 700 }), (1, Split { secured: 200, ordinary: 300 })]
}
