// The words for a round of payments.
import csv
import ../rules/ledger { Line, Payment, Round }
import ../rules/proposal { Refusal }
import ./figures { date_text, dollars }

pub fn line_text(line: Line) -> Text {
  (whole, steps) = (line.rate / 10_000, line.rate % 10_000)
  rate = if steps == 0 { "{whole}%" } else { "{whole}.{steps.zero_pad(4)}%" }
  "{line.class.title.lower_ascii()} at {rate}"
}

expect line_text(Line { class: :ordinary, rate: 197_530 }) == "ordinary at 19.7530%"
expect line_text(Line { class: :ordinary, rate: 350_000 }) == "ordinary at 35%"
expect line_text(Line { class: :costs, rate: 1 }) == "costs of the case at 0.0001%"

pub fn numbers_text(payment: Payment) -> Text { payment.numbers.map(it => "{it}").join(", ") }

pub fn schedule_csv(round: Round) -> Text {
  var sheet = csv.Writer.for_people(',', [:words])
  var headings: List<Text> = ["Creditor", "Claims", "Payment", "Total paid so far", "Reserve"]
  if round.least_payment > 0 { headings.push("Waiting") }
  sheet.write_row(headings)
  for it in round.payments {
    var cells: List<Text> = [it.name, numbers_text(it), "{it.amount}", "{it.total}", "{it.reserve}"]
    if round.least_payment > 0 { cells.push("{it.waiting}") }
    sheet.write_row(cells)
  }

  // Excel needs this mark to read the names as UTF-8.
  "\u{feff}{sheet.take_text()}"
}

pub fn why_refused(refusal: Refusal) -> Text {
  match refusal {
    :before_filing(day) => "A round can’t be dated before the filing on {date_text(day)}."
    :before_last_round(day) => "A round can’t be dated before the last one, on {date_text(day)}."
    :over_limit(limit) => "That’s over the limit of {dollars(limit)}."
    :pays_nobody(reserve) if reserve > 0 => {
      "That round would pay nobody, since {dollars(reserve)} would be held for open disputes."
    }
    :pays_nobody(_) =>
      "That round would pay nobody. It’s too small, or nobody has anything to come."
    :all_would_wait(largest) => {
      "That round would pay nobody, since every payment is under the least payment and would wait. "
        + "The largest is {dollars(largest)}."
    }
    :out_of_turn(name, waiting) => {
      "That round would pay a lower class while {dollars(waiting)} waits for {name}, who’d be left "
        + "short in a higher one. Higher classes come first, so lower the least payment or leave it blank."
    }
  }
}
