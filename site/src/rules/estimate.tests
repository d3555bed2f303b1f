// Compares whole cases with a slow model, which walks each claim a day and a cent at a time.
import time { Date }
import ./case { Creditor, Details, Property }
import ./debt { Debt }
import ./period { Period }
import ./scheme { Kind, Scheme }

type Few = Int where 0 <= it <= 2
type Day = Int where 0 <= it <= 9
type Cents = Int where 0 <= it <= 12

// A claim that grew by `rate + 1` cents a day, so that it divides by days without rounding.
data Entry {
  creditor: Few,
  kind: Kind,
  first: Day,
  more_days: Day,
  rate: Few,
  disputed: Few,
  is_late: Bool,
  is_secured: Bool,
}

const filing_day = 8
const insider = 2

fn on(day: Int) -> Date { Date.from_day_number(day) }

fn small_case(entries: [Entry], owes: Cents, value: Cents, money: u8) -> Case {
  scheme = Scheme {
    filed_on: on(filing_day),
    claims_due: on(20),
    wage_cap: 0.07,
    wage_days: 3,
    deposit_cap: 0.04,
    deposit_days: 5,
    tax_days: 6,
  }

  var case = Case(Details { free_money: Usd.units(money), scheme })
  van = case.set_property(none, Property { name: "Van", value: Usd.units(value) })
  for entry in entries {
    name = "{entry.creditor}"
    creditor = Creditor {
      name,
      is_insider: entry.creditor == insider,
      owes_company: Usd.units(owes),
    }

    _ = case.record(none, creditor, Debt {
      creditor: name,
      kind: entry.kind,
      amount: Usd.units((entry.rate + 1) * (entry.more_days + 1) + entry.disputed),
      disputed: Usd.units(entry.disputed),
      period: Period { first: on(entry.first), last: on(entry.first + entry.more_days) },
      lodged_on: on(if entry.is_late { 21 } else { 20 }),
      property: if entry.is_secured { van } else { none },
    })
  }

  case
}

// Where an unsecured cent from this day would rank if there were no caps.
fn uncapped_class(entry: Entry, day: Int) -> Class {
  if entry.creditor == insider { return :deferred }
  if entry.kind == :costs and day > filing_day { return :costs }
  if entry.is_late { return :deferred }
  match entry.kind {
    :wages if day >= 5 => :wages
    :deposit if day >= 3 => :deposits
    :tax if day >= 2 => :taxes
    :penalty => :deferred
    else => :ordinary
  }
}

data Cent { index: Int, creditor: Int, place: Place }

fn place_each_cent(entries: [Entry], owes: Cents, value: Cents) -> List<Cent> {
  var cents = List<Cent>()
  for index in List.filled_by(entries.size, i => i).sorted_by(i => entries[i].first) {
    entry = entries[index]
    creditor = entry.creditor
    for _ in 0..entry.disputed { cents.push(Cent { index, creditor, place: :rejected }) }
    for day in entry.first..=entry.first + entry.more_days {
      for _ in 0..=entry.rate {
        theirs = cents.filter(it => it.creditor == creditor).map(it => it.place)
        place: Place = match uncapped_class(entry, day) {
          _ if day > filing_day and entry.kind != :costs => :rejected
          _ if theirs.count(it => it == :offset) < owes => :offset
          _ if entry.is_secured and cents.count(it => it.place == :secured) < value => :secured
          :wages if theirs.count(it => it == :general(:wages)) == 7 => :general(:ordinary)
          :deposits if theirs.count(it => it == :general(:deposits)) == 4 => :general(:ordinary)
          class => :general(class)
        }

        cents.push(Cent { index, creditor, place })
      }
    }
  }

  cents
}

test "every cent goes where the model puts it" (
  entries: [Entry; 6],
  owes: Cents,
  value: Cents,
  money: u8,
) {
  estimate = estimate_case(small_case(entries, owes, value, money))
  cents = place_each_cent(entries, owes, value)
  for index in 0..entries.size {
    outcome = estimate.outcome(index + 1) else panic("a claim is missing")
    for place in places {
      expect outcome.amount_at(place).units
        == cents.count(it => it.index == index and it.place == place)
    }
  }

  paid = estimate.outcomes.sum(it => it.paid())
  expect (paid + estimate.payout.left_over).units == Int(money) + value
}
