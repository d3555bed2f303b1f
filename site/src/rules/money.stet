// Money is counted in whole cents, and is divided so that no cent is made or lost.

pub type Usd = Decimal(2)

// A sum that someone enters. The ceiling keeps the total of a whole case far from overflowing.
pub type Amount = Usd where 0 <= it < 1_000_000_000_000, "Enter $0 or more, and under a trillion."

// Returns the fraction `part / whole` of an amount, rounded down to a cent.
pub fn fraction_of(amount: Amount, part: Int, whole: Int) -> Amount {
  require 0 <= part <= whole and whole > 0
  claim result.units == amount.units * part / whole
  claim result <= amount

  Usd.units(Int(i128(amount.units) * part / whole))
}

// Shares a fund among debts, in proportion to their size. Each share is rounded down, and the
// fraction of a cent that it loses is carried to the next.
pub fn pro_rata(fund: Usd, debts: [Usd]) -> List<Usd> {
  require every debt in debts { debt >= 0 }
  require 0 <= fund <= debts.sum()
  claim result.size == debts.size and result.sum() == fund
  claim every i in 0..debts.size { 0 <= result[i] <= debts[i] }
  claim if fund == debts.sum() { result == debts }

  // Every share is less than a cent from its exact proportion.
  claim if fund < debts.sum() {
    every i in 0..debts.size {
      (result[i].units * debts.sum().units - fund.units * debts[i].units).abs() < debts.sum().units
    }
  }

  total = debts.sum()
  if fund == total { return debts }

  var shares = List<Usd>(), carry = i128(0)
  for at, debt in debts {
    invariant 0 <= carry < total.units
    invariant shares.sum().units * total.units + carry == fund.units * debts[..at].sum().units

    due = i128(fund.units) * debt.units + carry
    shares.push(Usd.units(Int(due / total.units)))
    carry = due % total.units
  }

  shares
}
