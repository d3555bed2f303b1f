// The interview's questions, and what can be wrong with the answer to each.
import ../rules/case { Case }
import ../rules/names { creditor_key, property_key }
import ../words/figures { dollars }
import ./answers { Answers }

pub table Question | label: Str | heading: Str {
  who              | "Who"      | "Who is claiming?"
  what             | "What"     | "What are they owed?"
  when             | "When"     | "When did the debt arise?"
  security         | "Security" | "Was property pledged for it?"
  offset           | "Offset"   | "Do they also owe the company?"
  dispute          | "Dispute"  | "Is any of it disputed?"
}

// `field` is the id of the field that needs attention.
pub data Problem { field: Text, message: Text }

pub fn first_unanswered(answers: Answers, case: Case) -> Question? {
  Question.all.first_where(question => problem_with(question, answers, case) is not none)
}

pub fn problem_with(question: Question, answers: Answers, case: Case) -> Problem? {
  match question {
    :who if creditor_key(answers.name).is_empty() => problem("name", "Enter the creditor’s name.")
    :what if answers.kind is none => problem("kind-wages", "Choose what the debt is for.")
    :what if (answers.amount else 0) == 0 => problem("amount", "Enter the amount that’s claimed.")
    :when => problem_with_dates(answers)
    :security if answers.is_pledged => problem_with_pledge(answers, case)
    :offset if answers.particulars.is_debtor and (answers.particulars.owes_company else 0) == 0 => {
      problem("owes-company", "Enter what they owed, or answer No.")
    }
    :dispute if answers.is_disputed => problem_with_dispute(answers)
    else => none
  }
}

fn problem_with_dates(answers: Answers) -> Problem? {
  first = answers.first_day
    else return problem("first-day", "Enter the full date on which the debt arose.")
  if answers.built_up {
    last = answers.last_day else return problem("last-day", "Enter the last day in full.")
    if last < first {
      return problem("last-day", "The last day can’t be before the first.")
    }
  }

  if answers.lodged_on is not none { return none }
  problem("lodged-on", "Enter the full date on which the claim was received.")
}

fn problem_with_pledge(answers: Answers, case: Case) -> Problem? {
  if answers.property is some(id) {
    if case.properties.has(id) { return none }
    return problem("property", "That property has been removed from the case. Choose another.")
  }

  name = answers.property_name
  if property_key(name).is_empty() { return problem("property-name", "Say what was pledged.") }
  if case.lists_property(name) {
    return problem(
      "property",
      "Choose that property from the list, so that it isn’t counted twice.",
    )
  }

  if answers.property_value is not none { return none }
  problem("property-value", "Enter what the property should sell for.")
}

fn problem_with_dispute(answers: Answers) -> Problem? {
  disputed = answers.disputed else 0
  if disputed == 0 {
    return problem("disputed", "Enter the amount in dispute, or answer No.")
  }

  claimed = try answers.amount
  if disputed <= claimed { return none }
  problem("disputed", "That’s more than the {dollars(claimed)} that’s claimed.")
}

fn problem(field: Str, message: Str) -> Problem? { Problem { field, message } }
