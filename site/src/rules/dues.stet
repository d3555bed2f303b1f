// What each creditor is due at a line, and how far an amount reaches.
import ./case { Case }
import ./money { Amount, Usd, fraction_of }
import ./ranking { Ranked, rank }
import ./ledger { Line, full_rate, paid_to_each }
import ./scheme { Class }

// A creditor's claims as they rank now, and as they would with every open dispute withdrawn.
pub data Stake { creditor: Text, had: Usd, claims: List<Ranked>, if_withdrawn: List<Ranked> }

pub fn stakes_in(case: Case) -> List<Stake> {
  had = paid_to_each(case.rounds)
  claims = rank(case).group_by(it => it.debt.creditor)
  if_withdrawn = rank(case.with_disputes_withdrawn()).group_by(it => it.debt.creditor)
  case.creditors.keys().map(creditor => Stake {
    creditor,
    had: had.get(creditor) else 0,
    claims: claims.get(creditor) else [],
    if_withdrawn: if_withdrawn.get(creditor) else [],
  })
}

fn above(ranked: Ranked, class: Class) -> Usd {
  Class.all.sum(it => if it.rank() < class.rank() { ranked.in_class(it) } else { 0 })
}

// Each claim's part is rounded down by itself, so none can pass its share of the estimate.
fn due(claims: [Ranked], line: Line) -> Usd {
  claims.sum(
    it => above(it, line.class) + fraction_of(it.in_class(line.class), line.rate, full_rate)
  )
}

// The same before rounding, in millionths of a cent.
fn exact_due(claims: [Ranked], line: Line) -> i128 {
  claims.sum(
    it => millionths(above(it, line.class)) + i128(it.in_class(line.class).units) * line.rate
  )
}

fn millionths(amount: Usd) -> i128 { i128(amount.units) * full_rate }

pub fn Stake.payment(self, line: Line) -> Usd { max(0, due(@claims, line) - @had) }

pub fn Stake.reserve(self, line: Line) -> Usd {
  max(0, due(@if_withdrawn, line) - @had - @payment(line))
}

// Their payment and reserve together, before rounding.
fn Stake.cost(self, line: Line) -> i128 {
  max(0, max(exact_due(@claims, line), exact_due(@if_withdrawn, line)) - millionths(@had))
}

fn fits(stakes: [Stake], line: Line, amount: Amount) -> Bool {
  stakes.sum(it => it.cost(line)) <= millionths(amount)
}

pub fn furthest_line(stakes: [Stake], amount: Amount) -> Line {
  class = Class.all.last_where(class => fits(stakes, Line { class, rate: 0 }, amount))
    else panic("the very first line costs nothing")

  var reached = 0, too_far = full_rate + 1
  while too_far - reached > 1 {
    rate = (reached + too_far) / 2
    if fits(stakes, Line { class, rate }, amount) { reached = rate } else { too_far = rate }
  }

  Line { class, rate: reached }
}
