import ../rules/estimate { estimate_case }
import ../rules/fixtures { case_with, debt_for }
import ../rules/money { Usd }
import ../sample { sample_case }
import ../words/reasons { why_ranked }
import ./answers { Particulars }
import ./problems { first_unanswered }

test "saving a claim's own answers changes nothing" {
  number = each(1..=13)
  var case = sample_case()
  answers = Answers.for_claim(case, number)
  expect first_unanswered(answers, case) is none
  expect record_answers(answers, edit case) == number
  expect case == sample_case()
}

test "a corrected name keeps a creditor's claims together" {
  var case = sample_case()
  answers = Answers { ..Answers.for_claim(case, 1), name: "Dana Ruiz-Lee", renaming: :correction }
  _ = record_answers(answers, edit case)
  expect case.creditor_of(case.debt(2)).name == "Dana Ruiz-Lee"
}

test "a claim that moves alone takes just the details that were changed, and leaves the rest" {
  (is_insider, flips_insider) = (each(false, true), each(false, true))
  (address, new_address) = each(("Here\n", ""), ("Here ", ""), ("There", "There"), ("", ""))
  (is_debtor, owed, new_debt) = each((true, 5, 0), (true, 7, 7), (false, 5, 0), (false, 7, 0))
  ann = Creditor { name: "ann", address: "Here\n", is_insider, owes_company: 5 }
  var case = case_with(0)
  for _ in 0..2 { _ = case.record(none, ann, debt_for(:loan, 100)) }

  var answers = Answers { ..Answers.for_claim(case, 1), renaming: :move_alone }
  answers.set_name("Bo", case)
  answers.particulars = Particulars {
    address,
    is_insider: is_insider != flips_insider,
    is_debtor,
    owes_company: Usd.units(owed * 100),
  }

  expect record_answers(answers, edit case) == 1
  expect case.creditor_of(case.debt(2)) == ann
  expect case.creditor_of(case.debt(1)) == Creditor {
    name: "Bo",
    address: new_address,
    is_insider: flips_insider and not is_insider,
    owes_company: Usd.units(new_debt * 100),
  }
}

test "another creditor's name moves just that claim to them" {
  var case = sample_case()
  _ = record_answers(Answers { ..Answers.for_claim(case, 1), name: "tom okafor" }, edit case)
  expect [1, 2, 3].map(it => case.creditor_of(case.debt(it)).name)
    == ["Tom Okafor", "Dana Ruiz", "Tom Okafor"]
}

test "any answers can be previewed, and finished ones are saved as they were given" (
  answers: Answers,
) {
  var case = sample_case()
  is_finished = first_unanswered(answers, case) is none
  number = record_answers(answers, edit case) else {
    expect not is_finished
    return
  }

  estimate = estimate_case(case)
  outcome = estimate.outcome(number) else panic("the claim wasn't ranked")
  for slice in outcome.slices() {
    expect not why_ranked(outcome.ranked, slice.place, case, estimate).is_empty()
  }

  if not is_finished { return }

  debt = case.debt(number)
  expect answers.first_day == debt.period.first and answers.lodged_on == debt.lodged_on
  expect not answers.built_up or answers.last_day == debt.period.last
  expect not answers.is_disputed or answers.disputed == debt.disputed
  expect debt.is_dispute_final == (answers.is_disputed and answers.is_dispute_final)
  expect answers.is_pledged == (debt.property is not none)
  expect debt.pledged_on == if answers.is_pledged { answers.pledged_on } else { none }
}
