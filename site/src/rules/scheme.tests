import ./fixtures { date, day, june_scheme, span }

test "each window includes its first day and the filing day, and no more" {
  scheme = june_scheme()
  (class, too_early, first) = each(
    (Class.wages, "2025-12-31", "2026-01-01"),
    (Class.deposits, "2025-06-29", "2025-06-30"),
    (Class.taxes, "2023-06-30", "2023-07-01"),
  )
  expect scheme.priority_days(class, day(too_early)) == 0
  expect scheme.priority_days(class, day(first)) == 1
  expect scheme.priority_days(class, day("2026-06-30")) == 1
  expect scheme.priority_days(class, day("2026-07-01")) == 0
}

test "the costs of the case begin on the day after the filing" {
  expect june_scheme().priority_days(:costs, span("2026-06-29", "2026-07-03")) == 3
}

test "the days in a window match a count of them one by one" (start: u8, length: u8) {
  first = date("2025-12-01").plus_days(start) else panic("that's a date")
  last = first.plus_days(length) else panic("that's a date")
  counted = first.through(last).count(it => date("2026-01-01") <= it <= date("2026-06-30"))
  expect june_scheme().priority_days(:wages, Period { first, last }) == counted
}
