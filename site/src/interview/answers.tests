import ../sample { sample_case }
import ./problems { first_unanswered }

test "a claim can be wholly disputed, and a period can be one day long" {
  case = sample_case()
  answers = Answers.for_claim(case, 3)
  disputed = Answers { ..answers, is_disputed: true, disputed: answers.amount }
  expect first_unanswered(disputed, case) is none
  expect first_unanswered(Answers { ..answers, last_day: answers.first_day }, case) is none
}

table Typed | text: Str       | claim_number: Int? {
  blank     | ""              | none
  stranger  | "Tom Okafor Jr" | none
  tom       | "Tom Okafor "   | 3
  dana      | "Dana Ruiz"     | 1
  walter    | "walter pine"   | 5
}

test "whatever names are typed, each has what was last answered about it, or else what's saved" (
  is_new: Bool,
  visits: List<(Typed, Particulars?)>,
) {
  case = sample_case()
  var answers = if is_new { Answers {} } else { Answers.for_claim(case, 1) }
  var answered = Map<Int?, Particulars>()
  for (name, given) in visits {
    answers.set_name(name.text, case)

    // While a claim is being changed, an unknown name stands for its creditor's.
    whose = if name.claim_number is none and not is_new { some(1) } else { name.claim_number }
    saved = whose.map(it => Answers.for_claim(case, it).particulars) else Particulars {}
    expect answers.particulars == (answered.get(whose) else saved)
    if given is some(particulars) {
      answers.particulars = particulars
      answered[whose] = particulars
    }
  }
}
