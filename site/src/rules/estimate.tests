// Compares whole cases with the slow model.
import ./model { Cents, Entry, SmallCase }
import ./scheme { Kind }

// Returns each claim's number of cents at each place.
fn estimated(small: SmallCase) -> List<List<Int>> {
  estimate = estimate_case(small.case())
  List.filled_by(small.entries.size, index => {
    outcome = estimate.outcome(index + 1) else panic("a claim is missing")
    places.map(place => outcome.amount_at(place).units)
  })
}

fn modeled(small: SmallCase) -> List<List<Int>> {
  cents = small.cents()
  List.filled_by(small.entries.size, index => {
    places.map(place => cents.count(it => it.index == index and it.place() == place))
  })
}

test "every cent goes where the model puts it" (
  entries: [Entry; 6],
  owes: [Cents; 3],
  values: [Cents; 2],
  money: u8,
) {
  small = SmallCase { entries, owes, values, money }
  expect estimated(small) == modeled(small)

  estimate = estimate_case(small.case())
  paid = estimate.outcomes.sum(it => it.paid())
  expect (paid + estimate.payout.left_over).units == Int(money) + values[0] + values[1]
}

test "an odd cent falls where the model puts it, at every edge of a window and at the filing" {
  (kind, is_late, owed) = (each(Kind.all), each(false, true), each(0, 2))
  for first in 0..=9 {
    for more_days in 0..=9 {
      for claimed in 1..=11 {
        entry = Entry { kind, first, more_days, claimed, is_late }
        small = SmallCase { entries: [entry], owes: [owed, 0, 0], values: [0, 0], money: 0 }
        expect (entry, estimated(small)) == (entry, modeled(small))
      }
    }
  }
}
