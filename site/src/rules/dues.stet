// What each creditor is due at a line, and how far an amount reaches.
import ./case { Case }
import ./ledger { Line, cents_paid, full_rate, paid_to_each }
import ./money { Amount, Usd, fraction_of }
import ./ranking { Ranked, rank }
import ./scheme { Class }

part dues_spec

// A creditor's claims as they rank now, and as they would with every open dispute withdrawn.
pub data Stake { creditor: Text, had: Usd, claims: List<Ranked>, if_withdrawn: List<Ranked> }
  where had >= 0

pub fn stakes_in(case: Case) -> List<Stake> {
  claim result.map(it => it.creditor) == case.creditors.keys()
  claim every it in result { is_stake_in(it, case) }

  had = paid_to_each(case.rounds)
  claims = by_creditor(rank(case))
  if_withdrawn = by_creditor(rank(case.with_disputes_withdrawn()))
  case.creditors.keys().map(creditor => Stake {
    creditor,
    had: had.get(creditor) else 0,
    claims: claims.get(creditor) else [],
    if_withdrawn: if_withdrawn.get(creditor) else [],
  })
}

fn by_creditor(claims: [Ranked]) -> Map<Text, List<Ranked>> {
  claim every key: Text { (result.get(key) else []) == claims_of(key, claims) }

  claims.group_by(it => it.debt.creditor)
}

fn above(ranked: Ranked, class: Class) -> Usd {
  claim result.units == cents_above(ranked, class)

  Class.all.sum(it => if it.rank() < class.rank() { ranked.in_class(it) } else { 0 })
}

// Each claim's part is rounded down by itself, so none can pass its share of the estimate.
fn due(claims: [Ranked], line: Line) -> Usd {
  claim result.units == cents_due(claims, line)

  claims.sum(
    it => above(it, line.class) + fraction_of(it.in_class(line.class), line.rate, full_rate)
  )
}

// The same before rounding, in millionths of a cent.
fn exact_due(claims: [Ranked], line: Line) -> i128 {
  claim result == unrounded_due(claims, line)

  claims.sum(
    it => millionths(above(it, line.class)) + i128(it.in_class(line.class).units) * line.rate
  )
}

fn millionths(amount: Usd) -> i128 { i128(amount.units) * full_rate }

pub fn Stake.payment(self, line: Line) -> Usd {
  claim result.units == cents_to_pay(self, line)

  max(0, due(@claims, line) - @had)
}

pub fn Stake.reserve(self, line: Line) -> Usd {
  claim result.units == cents_to_hold(self, line)

  max(0, due(@if_withdrawn, line) - @had - @payment(line))
}

// Returns their payment as what's paid now and what waits, one of which is zero.
pub fn Stake.paid_and_waiting(self, line: Line, least_payment: Amount) -> (Usd, Usd) {
  claim result.0.units == cents_to_send(self, line, least_payment)
    and result.1.units == cents_to_wait(self, line, least_payment)

  payment = @payment(line)
  if payment < least_payment { (0, payment) } else { (payment, 0) }
}

// Returns those whose waiting would leave them short in one class, while a lower one is paid.
pub fn passed_over(stakes: [Stake], line: Line, least_payment: Amount) -> List<Stake> {
  claim result.is_empty() == would_pay_in_turn(stakes, line, least_payment)
  claim every it in result { cents_to_wait(it, line, least_payment) > 0 }

  proof line_keeps_turns(stakes, line, least_payment)
  reached = Class.all.filter(class => stakes.any(it => it.is_paid_in(class, line, least_payment)))
  prove every class: Class {
    reached.has(class) == any it in stakes { would_reach(class, it, line, least_payment) }
  }

  stakes.filter(it => reached.any(class => it.is_left_short_above(class, line, least_payment)))
}

// Returns whether they're paid past all that they have in higher classes.
fn Stake.is_paid_in(self, class: Class, line: Line, least_payment: Amount) -> Bool {
  claim result == would_reach(class, self, line, least_payment)

  (paid, _) = @paid_and_waiting(line, least_payment)
  paid > 0 and @had + paid > @claims.sum(it => above(it, class))
}

// Returns whether they wait, and so aren't paid and reserved for in full in the higher classes.
fn Stake.is_left_short_above(self, class: Class, line: Line, least_payment: Amount) -> Bool {
  claim result
    == (cents_to_wait(self, line, least_payment) > 0
      and not would_be_covered_above(class, self, line, least_payment))

  (_, waiting) = @paid_and_waiting(line, least_payment)
  if waiting == 0 { return false }
  @had < @claims.sum(it => above(it, class))
    or @had + @reserve(line) < @if_withdrawn.sum(it => above(it, class))
}

// Their payment and reserve together, before rounding.
fn Stake.cost(self, line: Line) -> i128 {
  claim result == unrounded_cost(self, line)

  max(0, max(exact_due(@claims, line), exact_due(@if_withdrawn, line)) - millionths(@had))
}

fn fits(stakes: [Stake], line: Line, amount: Amount) -> Bool {
  claim result == is_affordable(stakes, line, amount)

  stakes.sum(it => it.cost(line)) <= millionths(amount)
}

pub fn furthest_line(stakes: [Stake], amount: Amount) -> Line {
  claim is_affordable(stakes, result, amount)
  claim every other: Line {
    not is_beyond(other, result) or not is_affordable(stakes, other, amount)
  }

  class = Class.all.last_where(class => fits(stakes, Line { class, rate: 0 }, amount))
    else panic("the very first line costs nothing")

  var reached = 0, too_far = full_rate + 1
  while too_far - reached > 1 {
    invariant is_affordable(stakes, Line { class, rate: reached }, amount)
    invariant too_far > full_rate
      or not is_affordable(stakes, Line { class, rate: too_far }, amount)

    rate = (reached + too_far) / 2
    if fits(stakes, Line { class, rate }, amount) { reached = rate } else { too_far = rate }
  }

  prove every other: Line {
    if other.class.rank() > class.rank() { not is_affordable(stakes, other, amount) }
  } by {
    costs_more_further_on(stakes, Line { class: other.class, rate: 0 }, other)
  }

  prove every other: Line {
    if other.class == class and other.rate > reached { not is_affordable(stakes, other, amount) }
  } by {
    costs_more_further_on(stakes, Line { class, rate: too_far }, other)
  }

  Line { class, rate: reached }
}
