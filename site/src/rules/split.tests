import ./fixtures { date, day, debt_for, june_scheme, span }

fn split_of(debt: Debt, left: Allowance = Allowance {}, is_insider: Bool = false) -> Split {
  split_debt(debt, deferral_of(debt, is_insider, june_scheme()), left, june_scheme())
}

test "a dispute, security and a cap each take their part in turn" {
  debt = Debt { ..debt_for(:wages, 30_000), disputed: 1_000 }
  expect split_of(debt, Allowance { security: 4_000, cap: 15_000 })
    == Split { disputed: 1_000, secured: 4_000, priority: 15_000, over_cap: 10_000 }
}

test "wages that straddle the start of the window are divided by days" {
  debt = Debt { ..debt_for(:wages, 100), period: span("2025-12-30", "2026-01-01") }
  expect split_of(debt) == Split { priority: 33.33, ordinary: 66.67 }
  expect split_of(debt, Allowance { security: 70 }) == Split { secured: 70, priority: 30 }
}

test "rent for the days after the filing is rejected" {
  debt = Debt { ..debt_for(:trade, 1_000), period: span("2026-06-27", "2026-07-06") }
  expect split_of(debt) == Split { after_filing: 600, ordinary: 400 }
}

test "a claim is late from the day after the deadline, and keeps its security" {
  left = Allowance { security: 20 }
  in_time = Debt { ..debt_for(:tax, 100), lodged_on: date("2026-09-30") }
  late = Debt { ..in_time, lodged_on: date("2026-10-01") }
  expect split_of(in_time, left) == Split { secured: 20, priority: 80 }
  expect split_of(late, left) == Split { secured: 20, deferred: 80 }
}

test "work on the case is never late, but work from before the filing can be" {
  debt = Debt { ..debt_for(:costs, 100), lodged_on: date("2026-12-01") }
  expect split_of(Debt { ..debt, period: day("2026-11-01") }) == Split { priority: 100 }
  expect split_of(debt) == Split { deferred: 100 }
}

test "fines and insiders' claims are deferred" {
  expect split_of(debt_for(:penalty, 100)) == Split { deferred: 100 }
  expect split_of(debt_for(:wages, 100), is_insider: true) == Split { deferred: 100 }
}

test "wages that straddle the filing leave no stray cent in the ordinary class" {
  debt = Debt { ..debt_for(:wages, 100), period: span("2026-06-29", "2026-07-01") }
  expect split_of(debt) == Split { after_filing: 33.33, priority: 66.67 }
}
