import ../rules/fixtures { case_with, record_under }
import ../sample { sample_case }

test "answers stay with their creditor when another tab moves or removes that creditor's claim" {
  before = sample_case()
  var answers = Answers {}, after = copy before
  answers.set_name("Walter Pine", before)
  if each(true, false) { after.remove_debt(5) } else { record_under(edit after, 5, "Tom Okafor") }
  catch_up(edit answers, before, after)
  expect answers.name == "Walter Pine" and answers.particulars.is_insider
}

test "a debt to one company isn't carried into another's case that a second tab opens" {
  var answers = Answers {}
  answers.set_name("Dana Ruiz", sample_case())
  catch_up(edit answers, sample_case(), case_with(0))
  expect answers.name == "Dana Ruiz" and answers.particulars == Particulars {}
}
