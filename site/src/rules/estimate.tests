// Compares whole cases with the slow model, and with sums done by hand.
import ../sample { sample_case }
import ./case { Creditor }
import ./debt { Debt }
import ./fixtures { lodge, new_debt }
import ./model { Cents, Entry, SmallCase }
import ./scheme { Kind }
import ./split { Split }

// Returns each claim's number of cents at each place.
fn estimated(small: SmallCase) -> List<List<Int>> {
  estimate = estimate_case(small.case())
  List.filled_by(small.entries.size, index => {
    outcome = estimate.outcome(index + 1) else panic("a claim is missing")
    places.map(place => outcome.amount_at(place).units)
  })
}

fn modeled(small: SmallCase) -> List<List<Int>> {
  cents = small.cents()
  List.filled_by(small.entries.size, index => {
    places.map(place => cents.count(it => it.index == index and it.place() == place))
  })
}

test "every cent goes where the model puts it" (
  entries: [Entry; 6],
  owes: [Cents; 3],
  values: [Cents; 2],
  money: u8,
) {
  small = SmallCase { entries, owes, values, money }
  expect estimated(small) == modeled(small)

  estimate = estimate_case(small.case())
  paid = estimate.outcomes.sum(it => it.paid())
  expect (paid + estimate.payout.left_over).units == Int(money) + values[0] + values[1]
}

test "an odd cent falls where the model puts it, at every edge of a window and at the filing" {
  (kind, is_late, owed) = (each(Kind.all), each(false, true), each(0, 2))
  for first in 0..=9 {
    for more_days in 0..=9 {
      for claimed in 1..=11 {
        entry = Entry { kind, first, more_days, claimed, is_late }
        small = SmallCase { entries: [entry], owes: [owed, 0, 0], values: [0, 0], money: 0 }
        expect (entry, estimated(small)) == (entry, modeled(small))
      }
    }
  }
}

fn outcome_of(case: Case, number: Int) -> Outcome {
  estimate_case(case).outcome(number) else panic("a claim is missing")
}

test "a worker's loan is offset and not their wages, whichever is older" {
  var case = sample_case()
  loan = new_debt(:loan, 5_000, "Tom Okafor", arose: each("2026-08-02", "2026-07-31"))
  lodge(edit case, loan, owes_company: 5_000)
  expect outcome_of(case, 14).ranked.split == Split { offset: 5_000 }
  expect outcome_of(case, 3).paid() == 6_800
}

test "a penalty is offset before an older tax" {
  var case = sample_case()
  _ = case.record(
    9,
    Creditor { name: "State Revenue Office", owes_company: 5_000 },
    copy case.debt(9),
  )
  expect outcome_of(case, 10).ranked.split == Split { offset: 3_300 }
  expect outcome_of(case, 9).ranked.split == Split { offset: 1_700, priority: 20_300 }
}

test "a pledge is offset last, and the value that it doesn't need secures the next" {
  var case = sample_case()
  lodge(edit case, new_debt(:trade, 1_000, "Lakeside Leasing"), owes_company: 3_000)
  forklift = case.debt(8).property
  lodge(edit case, Debt { ..new_debt(:loan, 6_000, "Lee Park"), property: forklift })
  expect outcome_of(case, 14).ranked.split == Split { offset: 1_000 }
  expect outcome_of(case, 8).ranked.split == Split { offset: 2_000, secured: 5_000 }
  expect outcome_of(case, 15).ranked.split == Split { secured: 4_500, ordinary: 1_500 }
  expect outcome_of(case, 15).paid() == 4_977.09 and estimate_case(case).fund == 90_920
}
