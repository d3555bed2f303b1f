// One claim against the company. The code calls it a debt, since `claim` is a word of Stet's.
import json { Json }
import time { Date }
import ./money { Amount }
import ./period { Period }
import ./scheme { Kind }

// `creditor` and `property` are keys in the case. `disputed` is the part that isn't admitted.
pub data Debt {
  creditor: Text,
  kind: Kind,
  description: Text = "",
  amount: Amount,
  disputed: Amount = 0,
  dispute_reason: Text = "",
  is_dispute_final: Bool = false,
  period: Period,
  lodged_on: Date,
  property: Int? = none,
  pledged_on: Date? = none,
} where amount > 0 and disputed <= amount

Debt is Json

pub fn Debt.title(self) -> Text {
  if @description.is_blank() { @kind.title } else { @description }
}

// The day that sets its pledge's place among the others, and nothing else.
pub fn Debt.pledge_day(self) -> Date { @pledged_on else @period.first }
