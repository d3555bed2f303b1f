// What becomes of a creditor's payments when a claim moves.
import json
import ../rules/case { Case }
import ../rules/estimate { estimate_case }
import ../rules/fixtures { paid_sample, pay }
import ../rules/ledger { Line, paid_to }
import ../rules/standing { standings }
import ./answers { Answers }

fn move(edit case: Case, number: Int, name: Str) {
  var answers = Answers { ..Answers.for_claim(case, number), renaming: :move_alone }
  answers.set_name(name, case)
  _ = answers.record_in(edit case)
  case = json.decode<Case>(json.encode(case))
}

test "taking back a mistaken move takes back its payments, so nobody is paid twice" {
  var case = paid_sample()
  move(edit case, 3, "Dana Ruiz")
  expect paid_to(case.rounds, "danaruiz") == 23_241.96
  move(edit case, 3, "Tom Okafor")
  expect (paid_to(case.rounds, "tomokafor"), paid_to(case.rounds, "danaruiz")) == (6_800, 16_441.96)
  expect standings(case, estimate_case(case)).all(it => it.overpaid() == 0)

  round = pay(edit case, "2027-03-01", 10_000)
  expect round.line == Line { class: :ordinary, rate: 292_281 } and round.paid() == 8_830.79
  expect (round.paid_to("danaruiz"), round.paid_to("tomokafor")) == (691.68, 0)
}

test "what came with a claim only leaves with that claim" {
  var case = paid_sample()
  move(edit case, 3, "Dana Ruiz")
  (moved, danas, lees) = each(
    (some(2), "23241.96", "0.00"),
    (none, "23241.96", "0.00"),
    (some(3), "16441.96", "6800.00"),
  )
  if moved is some(number) { move(edit case, number, "Lee Park") } else { case.remove_debt(3) }
  expect "{paid_to(case.rounds, "danaruiz")}" == danas
    and "{paid_to(case.rounds, "leepark")}" == lees
  expect case.rounds[0].payments[1].name == "Tom Okafor"
}
