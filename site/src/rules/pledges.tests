import ./case { Property }
import ./debt { Debt }
import ./fixtures { case_with, date, day, debt_for, lodge }

fn secured(case: Case) -> List<(Int, Usd)> {
  secure(case).map(it => (it.number, Usd(it.secured())))
}

test "the earliest pledge draws first, a blank date is the debt's, and the lower number wins a tie" {
  var case = case_with(0)
  van = case.set_property(none, Property { name: "Van", value: 1_000 })
  loan = Debt { ..debt_for(:loan, 400), property: van }
  lodge(edit case, Debt { ..loan, period: day("2020-01-01"), pledged_on: date("9999-12-31") })
  lodge(edit case, Debt { ..loan, period: day("2021-01-01"), pledged_on: date("2026-06-01") })
  lodge(edit case, loan)
  lodge(edit case, Debt { ..loan, pledged_on: date("2026-05-31") })
  expect secured(case) == [(4, 400), (2, 400), (3, 200), (1, 0)]
}

test "a creditor's pledges share their balance, and the value that they leave goes to the next" {
  var case = case_with(0)
  van = case.set_property(none, Property { name: "Van", value: 600 })
  saw = case.set_property(none, Property { name: "Saw", value: 600 })
  lodge(edit case, Debt { ..debt_for(:loan, 500), property: van }, owes_company: 400)
  lodge(edit case, Debt { ..debt_for(:loan, 500), property: saw }, owes_company: 400)
  lodge(edit case, Debt { ..debt_for(:trade, 100), disputed: 30 }, owes_company: 400)
  lodge(edit case, Debt { ..debt_for(:loan, 500, creditor: "bo"), property: saw })
  expect secured(case) == [(1, 500), (2, 170), (3, 0), (4, 430)]
}

test "a creditor who owes more than they claim has nothing secured" {
  var case = case_with(0)
  van = case.set_property(none, Property { name: "Van", value: 600 })
  lodge(edit case, Debt { ..debt_for(:loan, 500), property: van }, owes_company: 501)
  expect secured(case) == [(1, 0)]
}

expect secured(case_with(0)) == []
