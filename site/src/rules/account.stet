// A creditor's payments as a letter gives them: those made by its day, and those due after it.
import time { Date }
import ./case { Case, Creditor }
import ./estimate { Estimate }
import ./ledger { Round, paid_to_each }
import ./money { Usd }
import ./names { creditor_key }
import ./standing { standing_of, standings }

// One round's payment. `other_name` is the name on the schedule, if it isn't the creditor's now.
pub data Installment { round_number: Int, date: Date, amount: Usd, other_name: Text? }

// `to_come` and `overpaid` are as they'll be once the payments that are due have been made.
pub data Account {
  estimate: Usd,
  made: List<Installment>,
  due: List<Installment>,
  to_come: Usd,
  overpaid: Usd,
}

pub fn Account.paid(self) -> Usd { @made.sum(it => it.amount) }

pub fn account_on(day: Date, creditor: Creditor, case: Case, estimate: Estimate) -> Account {
  key = creditor_key(creditor.name)
  var made = List<Installment>(), due = List<Installment>()
  for index, round in case.rounds {
    for row in round.payments {
      if row.payee != key or row.amount == 0 { continue }
      installment = Installment {
        round_number: index + 1,
        date: round.date,
        amount: row.amount,
        other_name: if row.name == creditor.name { none } else { row.name },
      }

      if is_made_by(day, round) { made.push(installment) } else { due.push(installment) }
    }
  }

  standing = standing_of(key, case, estimate)
  Account {
    estimate: standing.estimate,
    made,
    due,
    to_come: standing.to_come(),
    overpaid: standing.overpaid(),
  }
}

pub type Overpayment = made | due

// Returns whether anyone in the case has been overpaid by this day, or will be by a later round.
pub fn overpayment_on(day: Date, case: Case, estimate: Estimate) -> Overpayment? {
  overpaid = standings(case, estimate).filter(it => it.overpaid() > 0)
  if overpaid.is_empty() { return none }
  so_far = paid_to_each(case.rounds.filter(it => is_made_by(day, it)))
  if overpaid.any(it => (so_far.get(it.creditor) else 0) > it.estimate) { :made } else { :due }
}

fn is_made_by(day: Date, round: Round) -> Bool { round.date <= day }
