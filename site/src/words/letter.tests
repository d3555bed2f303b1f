import ../rules/debt { Debt }
import ../rules/estimate { estimate_case }
import ../rules/fixtures { case_with, date, debt_for, lodge }

test "a creditor who owes more than they can claim is told the balance" {
  var case = case_with(50)
  lodge(edit case, Debt { ..debt_for(:loan, 100), disputed: 10 }, owes_company: 130)
  text = plain_text(
    draft_letter(case.creditor_of(case.debt(1)), case, estimate_case(case), date("2026-08-03"))
  )
  expect text.starts_with(
    "Aug 3, 2026\n\nann\n\nDear ann,\n\nAcme filed for insolvency on Jun 30, 2026."
  )
  expect text.contains("$90.00 is offset, $10.00 is rejected, and $0.00 ranks for payment.")
  expect text.contains("* Offset — $90.00\n  You owed the company $130.00 on the filing date.")
  expect text.contains("you still owe the company $40.00.")
  expect text.ends_with("Yours sincerely,\n\nBea Count\nCase accountant\n")
}
