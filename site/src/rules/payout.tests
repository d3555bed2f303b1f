import ./fixtures { case_with, debt_for, lodge }
import ./ranking { rank }

// Returns what each of four claims is paid, and then what's left over.
fn paid_from(fund: Usd) -> List<Usd> {
  var case = case_with(0)
  lodge(edit case, debt_for(:penalty, 50))
  lodge(edit case, debt_for(:trade, 300))
  lodge(edit case, debt_for(:loan, 100))
  lodge(edit case, debt_for(:wages, 200))
  payout = pay_out(rank(case), fund)
  List.filled_by(4, i => payout.tiers.sum(tier => tier.payments[i])) + [payout.left_over]
}

expect paid_from(0) == [0, 0, 0, 0, 0]
expect paid_from(199.99) == [0, 0, 0, 199.99, 0]
expect paid_from(240) == [0, 30, 10, 200, 0]
expect paid_from(600.01) == [0.01, 300, 100, 200, 0]
expect paid_from(700) == [50, 300, 100, 200, 50]

expect pay_out([], 10).left_over == 10
