import ../rules/case { Property }
import ../rules/debt { Debt }
import ../rules/estimate { estimate_case }
import ../rules/fixtures { case_with, debt_for, lodge }
import ../sample { sample_case }

fn reason(case: Case, number: Int, place: Place) -> Text {
  estimate = estimate_case(case)
  why_ranked((estimate.outcome(number) else panic("no claim")).ranked, place, case, estimate)
}

test "each way of missing priority is named, with its figures" {
  (number, place, words) = each(
    (1, Place.general(:ordinary), "$1,800.00 arose before the window that opens on Apr 3, 2026"),
    (1, Place.general(:ordinary), "$3,100.00 is over the priority cap of $15,000.00."),
    (5, Place.general(:deferred), "A director’s or an owner’s claim"),
    (6, Place.general(:ordinary), "The pledged property doesn’t stretch to this part."),
    (7, Place.rejected, "$4,000.00 is disputed. Invoice 2291 was billed twice."),
    (10, Place.general(:deferred), "A fine or penalty"),
    (11, Place.rejected, "$6,200.00 arose after the filing on Sep 30, 2026."),
    (13, Place.general(:deferred), "received on Dec 22, 2026, after the deadline of Dec 15, 2026"),
  )

  expect reason(sample_case(), number, place).contains(words)
}

test "a claim is told what others had used" {
  var offset = case_with(0), capped = case_with(0), secured = case_with(0)
  van = secured.set_property(none, Property { name: "Van", value: 900 })
  for _ in 0..2 {
    lodge(edit offset, debt_for(:trade, 100), owes_company: 130)
    lodge(edit capped, debt_for(:deposit, 2_000))
    lodge(edit secured, Debt { ..debt_for(:loan, 500), property: van })
  }

  expect reason(offset, 1, :offset).ends_with("Other claims take $30.00 of the offset.")
  expect reason(offset, 2, :offset).ends_with("Other claims take $100.00 of the offset.")
  expect reason(capped, 2, :general(:deposits)).ends_with("had used $2,000.00 of that cap.")
  expect reason(capped, 2, :general(:deposits)).contains("up to $3,000.00 for each creditor.")
  expect reason(secured, 2, :secured).contains("Van, worth $900.00.")
  expect reason(secured, 2, :secured).ends_with("had used $500.00 of its value.")
}

test "an offset names each class that it takes from, and a cap is counted before it" {
  var case = case_with(0)
  for _ in 0..2 {
    lodge(edit case, debt_for(:wages, 10_000), owes_company: 8_000)
  }

  expect reason(case, 1, :offset).contains("Here it takes $3,000.00 from class 2 (wages).")
  expect reason(case, 2, :offset).contains("Here it takes $5,000.00 from class 5 (ordinary).")
  expect reason(case, 2, :general(:wages))
    .ends_with("Earlier claims had used $10,000.00 of that cap, before the offset.")
}
