// The sample ranking scheme. It borrows ideas from several countries, and is the law of none.
import json { Json }
import time { Date }
import ./money { Amount }
import ./period { Period }

// The classes that share the general fund, from the first to be paid to the last.
pub table Class | title: Str          | is_priority: Bool {
  costs         | "Costs of the case" | true
  wages         | "Wages"             | true
  deposits      | "Customer deposits" | true
  taxes         | "Taxes"             | true
  ordinary      | "Ordinary"          | false
  deferred      | "Deferred"          | false
}

Class is Json

// The classes are numbered from 1 wherever people see them.
pub fn Class.rank(self) -> Int { Int(self) + 1 }

// What a debt is for, and the best class that such a debt can reach.
pub table Kind | title: Str                | best_class: Class {
  wages        | "Wages or holiday pay"    | :wages
  trade        | "Goods, services or rent" | :ordinary
  loan         | "Money lent"              | :ordinary
  deposit      | "A customer’s deposit"    | :deposits
  tax          | "Tax"                     | :taxes
  penalty      | "A fine or penalty"       | :deferred
  costs        | "Work on the case"        | :costs
  other        | "Some other debt"         | :ordinary
}

Kind is Json

pub type Days = Int where 0 <= it <= 36_500, "Enter from 0 to 36,500 days."

// The dates and limits that every claim in a case is measured against.
pub data Scheme {
  filed_on: Date,
  claims_due: Date,
  wage_cap: Amount = 15_000,
  wage_days: Days = 180,
  deposit_cap: Amount = 3_000,
  deposit_days: Days = 365,
  tax_days: Days = 1095,
} where filed_on <= claims_due

Scheme is Json

// The most that one creditor can have in a class, across all their claims.
pub fn Scheme.cap(self, class: Class) -> Amount? {
  match class {
    :wages => @wage_cap
    :deposits => @deposit_cap
    else => none
  }
}

// How many days before the filing a debt can have arisen, and still have this class's priority.
pub fn Scheme.window(self, class: Class) -> Days? {
  match class {
    :wages => @wage_days
    :deposits => @deposit_days
    :taxes => @tax_days
    else => none
  }
}

// Counts the days of a period that earn a class's priority. The filing day itself counts as before
// the filing, so it's in every window, and the costs of the case begin on the next day.
pub fn Scheme.priority_days(self, class: Class, period: Period) -> Int {
  claim 0 <= result <= period.days()
  claim if not class.is_priority { result == 0 }

  after_filing = period.days_after(@filed_on)
  if class == :costs { return after_filing }
  window = @window(class) else return 0
  period.days_from(@filed_on.day_number() - window) - after_filing
}
