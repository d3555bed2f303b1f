// Drafts the letter to a creditor. It covers all their claims, since those share offsets and caps.
import time { Date }
import ../rules/account { Account, Installment, Overpayment, account_on, overpayment_on }
import ../rules/case { Case, Creditor }
import ../rules/estimate { Estimate, Outcome }
import ../rules/ledger { Round }
import ../rules/names { creditor_key }
import ../rules/scheme { Class }
import ./figures { date_text, dollars, period_text }
import ./reasons { why_paid, why_ranked }

pub type Block = paragraph(Text) | heading(Text) | slice(title: Text, figures: Text, why: Text)

pub fn draft_letter(
  creditor: Creditor,
  case: Case,
  estimate: Estimate,
  today: Date,
) -> List<Block> {
  details = case.details
  key = creditor_key(creditor.name)
  outcomes = estimate.outcomes_for(key)
  claims = if outcomes.size == 1 { "claim" } else { "claims" }
  account = account_on(today, creditor, case, estimate)
  var overview = summary(outcomes)
  if account.paid() > 0 {
    overview.add(" That is a total, and what you have had already counts toward it.")
  }

  var blocks: List<Block> = [
    :paragraph(date_text(today)),
    :paragraph("{creditor.name}\n{creditor.address}".trim()),
    :paragraph("Dear {creditor.name},"),
    :paragraph(
      "{details.company} filed for insolvency on {date_text(details.scheme.filed_on)}. "
        + "I have now reviewed your {claims}. {overview}"
    ),
  ]

  for outcome in outcomes { blocks.append(claim_blocks(outcome, case, estimate)) }

  still_owed = creditor.owes_company - outcomes.sum(it => it.amount_at(:offset))
  if still_owed > 0 {
    blocks.push(:paragraph("After any offset, you still owe the company {dollars(still_owed)}."))
  }

  blocks.append(account_blocks(account))
  if case.rounds.last() is some(latest) { blocks.push(:paragraph(kept_back(latest, key))) }
  if overpayment_on(today, case, estimate) is some(overpayment) {
    blocks.push(:paragraph(overpayment_warning(overpayment)))
  }

  blocks + closing_blocks(details.accountant, estimate)
}

fn summary(outcomes: [Outcome]) -> Text {
  claimed = outcomes.sum(it => it.ranked.debt.amount)
  offset = outcomes.sum(it => it.amount_at(:offset))
  rejected = outcomes.sum(it => it.amount_at(:rejected))
  var text = "You claimed {dollars(claimed)}, of which "
  if offset > 0 { text.add("{dollars(offset)} is offset, ") }
  if rejected > 0 { text.add("{dollars(rejected)} is rejected, ") }
  if offset + rejected == 0 {
    text.add("all ranks for payment.")
  } else {
    text.add("and {dollars(claimed - offset - rejected)} ranks for payment.")
  }

  "{text} I estimate that you will be paid {dollars(outcomes.sum(it => it.paid()))}."
}

fn claim_blocks(outcome: Outcome, case: Case, estimate: Estimate) -> List<Block> {
  debt = outcome.ranked.debt
  var opening = "This claim is for {dollars(debt.amount)}, and arose {period_text(debt.period)}."
  if debt.disputed > 0 {
    opening.add(
      if debt.is_dispute_final { " Its dispute is final." } else { " Its dispute is open." }
    )
  }

  var blocks: List<Block> = [
    :heading("Claim {outcome.ranked.number}: {debt.title()}"),
    :paragraph(opening),
  ]

  for slice in outcome.slices() {
    var figures = dollars(slice.amount)
    var why = why_ranked(outcome.ranked, slice.place, case, estimate, who: "You")
    if why_paid(slice, estimate) is some(payment) {
      figures.add(", estimated to pay {dollars(slice.paid)}")
      why.add(" {payment}")
    }

    blocks.push(:slice(slice.place.title(), figures, why))
  }

  blocks
}

fn account_blocks(account: Account) -> List<Block> {
  share = "I estimate your share of the general fund at {dollars(account.estimate)} in all."
  var blocks: List<Block> = [
    :heading("Payments from the general fund"),
    :paragraph("{share} {balance(account)}"),
  ]

  made = account.made.map(it => made_text(it))
  if not made.is_empty() { blocks.push(:paragraph(made.join("\n"))) }
  blocks
}

fn balance(account: Account) -> Text {
  (overpaid, to_come) = (dollars(account.overpaid), dollars(account.to_come))
  opening = "You have been paid {dollars(account.paid())} from it"
  due = account.due.map(it => due_text(it)).join(", ")
  match (account.due.is_empty(), account.overpaid > 0) {
    (true, true) => "{opening}, so you have been overpaid by {overpaid}."
    (true, false) => "{opening}, so {to_come} is still to come."
    (false, true) => "{opening}. {due}, and you will then be overpaid by {overpaid}."
    (false, false) => "{opening}. {due}, and {to_come} is to come after that."
  }
}

fn made_text(made: Installment) -> Text {
  to = if made.other_name is some(name) { ", paid to {name}" } else { "" }
  "Round {made.round_number}, {date_text(made.date)}: {dollars(made.amount)}{to}"
}

fn due_text(due: Installment) -> Text {
  to = if due.other_name is some(name) { " (payable to {name})" } else { "" }
  "{dollars(due.amount)} is due on {date_text(due.date)}{to}"
}

// Says what the latest round held for a creditor, and what it left waiting.
fn kept_back(latest: Round, creditor: Str) -> Text {
  (held, waiting) = (latest.held_for(creditor), latest.waiting_for(creditor))
  if held == 0 and waiting.is_empty() { return "The latest round held nothing for you." }

  var sentences = List<Text>()
  if held > 0 {
    sentences.push(
      "The latest round held {dollars(held)} for you, in case disputes that were open are withdrawn."
    )
  }

  if not waiting.is_empty() {
    // Payments that a moved claim has brought together may add up to more than the least payment.
    parts = waiting.map(it => dollars(it)).join(" and ")
    what: Text = if waiting.size == 1 { "it’s" } else { "it’s made up of {parts}, each" }
    sentences.push(
      "From the latest round, {dollars(waiting.sum())} is waiting because {what} under the least "
        + "payment of {dollars(latest.least_payment)}. A later round will work out your payment afresh."
    )
  }

  sentences.join(" ")
}

fn overpayment_warning(overpayment: Overpayment) -> Text {
  cause = match overpayment {
    :made => "There has been"
    :due => "A later round will make"
  }

  "{cause} an overpayment in this case, so what is still to come may depend on getting money back."
}

fn closing_blocks(accountant: Str, estimate: Estimate) -> List<Block> {
  order = Class.all.map(it => "({it.rank()}) {it.title.lower_ascii()}").join(", ")
  [
    :heading("What happens next"),
    :paragraph(
      "The general fund of {dollars(estimate.fund)} will be paid to these classes in turn: "
        + "{order}. A class gets nothing from it until those above are paid in full."
    ),
    :paragraph(
      "These figures are estimates under a sample ranking scheme, and may change as property is "
        + "sold and other claims are reviewed. If you think any part is wrong, please write to me."
    ),
    :paragraph("Yours sincerely,"),
    :paragraph("{accountant}\nCase accountant".trim()),
  ]
}

pub fn plain_text(blocks: [Block]) -> Text {
  texts = blocks.map(block => match block {
    :paragraph(text) => "{text}\n"
    :heading(text) => "{text}\n{"-".repeat(text.char_count())}\n"
    :slice(title, figures, why) => "* {title} — {figures}\n  {why}\n"
  })

  texts.join("\n")
}
