// Splits one claim. Rejections come off first, then the security and the priority, and whatever is
// left is ordinary or deferred. The offset is taken later, across all of a creditor's claims.
import ./debt { Debt }
import ./money { Amount, Usd, fraction_of }
import ./scheme { Class, Scheme }

// What's left for a claim, after other claims have drawn on the same things.
pub data Allowance { security: Amount = 0, cap: Amount? = none }

// `over_cap` would have had priority but for the cap. It ranks with `ordinary`.
pub data Split {
  disputed: Amount = 0,
  after_filing: Amount = 0,
  offset: Amount = 0,
  secured: Amount = 0,
  priority: Amount = 0,
  over_cap: Amount = 0,
  ordinary: Amount = 0,
  deferred: Amount = 0,
}

pub fn Split.rejected(self) -> Usd { @disputed + @after_filing }

pub fn Split.unsecured(self) -> Usd { @priority + @over_cap + @ordinary + @deferred }

// Why a claim has to wait behind the ordinary ones.
pub type Deferral = insider | penalty | late

pub fn deferral_of(debt: Debt, is_insider: Bool, scheme: Scheme) -> Deferral? {
  claim (result is none)
    == not (is_insider or debt.kind == :penalty or debt.lodged_on > scheme.claims_due)
  claim (result == some(:insider)) == is_insider
  claim if result == some(:penalty) { debt.kind == :penalty }
  claim if result == some(:late) { debt.lodged_on > scheme.claims_due }

  if is_insider { return :insider }
  if debt.kind == :penalty { return :penalty }
  if debt.lodged_on > scheme.claims_due { return :late }
  none
}

pub fn unrejected_part(debt: Debt, scheme: Scheme) -> Amount {
  claim result.units == unrejected_cents(debt, scheme)

  debt.amount - debt.disputed - part_for_days(debt, rejected_days(debt, scheme))
}

pub fn split_debt(debt: Debt, deferral: Deferral?, left: Allowance, scheme: Scheme) -> Split {
  claim result.rejected() + result.offset + result.secured + result.unsecured() == debt.amount
  claim result.disputed == debt.disputed
  claim result.offset == 0 and result.rejected() == debt.amount - unrejected_part(debt, scheme)
  claim result.secured == min(left.security, result.secured + result.unsecured())
  claim if left.cap is some(cap) {
    result.priority == min(cap, result.priority + result.over_cap)
  } else {
    result.over_cap == 0
  }

  claim if not debt.kind.best_class.is_priority { result.priority == 0 }
  claim if scheme.priority_days(debt.kind.best_class, debt.period) == 0 { result.priority == 0 }

  // A debt from before the filing is only rejected as far as it's disputed.
  claim if debt.period.days_after(scheme.filed_on) == 0 { result.after_filing == 0 }

  // Only the cap can cost a claim its priority, if it's inside the window and isn't deferred.
  claim if deferral is none and scheme.window(debt.kind.best_class) is some(days) {
    scheme.filed_on.day_number() - debt.period.first.day_number() > days
      or result.unsecured() == result.priority + result.over_cap
  }

  // Exactly what arose after the filing is rejected, and what arose in the window can have
  // priority.
  spec since_filing = cents_from(debt, scheme.filed_on.day_number() + 1)
  claim result.after_filing.units == if debt.kind == :costs { 0 } else { since_filing }
  claim result.priority.units + result.over_cap.units
    == min(result.unsecured().units, cents_in_window(debt, deferral, scheme))
  claim if deferral is none { result.deferred == 0 } else { result.ordinary == 0 }

  unrejected = unrejected_part(debt, scheme)
  secured = min(left.security, unrejected)
  unsecured = unrejected - secured

  // The security settles the oldest days first, which leaves those in the window.
  qualifying = min(unsecured, part_in_window(debt, deferral, scheme))
  priority = min(qualifying, left.cap else qualifying)
  rest = unsecured - qualifying

  Split {
    disputed: debt.disputed,
    after_filing: debt.amount - debt.disputed - unrejected,
    secured,
    priority,
    over_cap: qualifying - priority,
    ordinary: if deferral is none { rest } else { 0 },
    deferred: if deferral is none { 0 } else { rest },
  }
}

// The admitted cents that arose on the day with this number or later, rounded down.
pub spec fn cents_from(debt: Debt, day: Int) -> Int {
  (first, last) = (debt.period.first.day_number(), debt.period.last.day_number())
  days = max(0, last - max(first, day) + 1)
  (debt.amount.units - debt.disputed.units) * days / (last - first + 1)
}

pub spec fn unrejected_cents(debt: Debt, scheme: Scheme) -> Int {
  since_filing = cents_from(debt, scheme.filed_on.day_number() + 1)
  debt.amount.units - debt.disputed.units - if debt.kind == :costs { 0 } else { since_filing }
}

pub spec fn cents_in_window(debt: Debt, deferral: Deferral?, scheme: Scheme) -> Int {
  filing = scheme.filed_on.day_number()
  since_filing = cents_from(debt, filing + 1)
  match (debt.kind, deferral) {
    (:costs, none | some(:late)) => since_filing
    (:wages, none) => cents_from(debt, filing - scheme.wage_days) - since_filing
    (:deposit, none) => cents_from(debt, filing - scheme.deposit_days) - since_filing
    (:tax, none) => cents_from(debt, filing - scheme.tax_days) - since_filing
    else => 0
  }
}

fn rejected_days(debt: Debt, scheme: Scheme) -> Int {
  if debt.kind == :costs { 0 } else { debt.period.days_after(scheme.filed_on) }
}

fn part_in_window(debt: Debt, deferral: Deferral?, scheme: Scheme) -> Amount {
  // Work on the case goes on after the deadline for claims, so it can't be late.
  is_excused = deferral == some(:late) and debt.kind == :costs
  if deferral is not none and not is_excused { return 0 }

  // Both parts are measured from the end of the period, so rounding leaves no cent between them.
  rejected = rejected_days(debt, scheme)
  in_window = scheme.priority_days(debt.kind.best_class, debt.period)
  part_for_days(debt, in_window + rejected) - part_for_days(debt, rejected)
}

fn part_for_days(debt: Debt, days: Int) -> Amount {
  fraction_of(debt.amount - debt.disputed, days, debt.period.days())
}
