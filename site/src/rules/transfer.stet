// How recorded payments change hands. What a round held or left waiting goes the same way.
import ./ledger { Payment, Round, cents_in, cents_paid, keeps_record }

// A whole transfer takes every row of a schedule that belongs to `from`. That happens when a
// creditor is renamed, and when their last claim moves or is removed, in which case `to` is none.
// `moved_claim` is the claim that goes to `to`, if one does. When it isn't their last, the transfer
// takes just the rows that came with it.
pub data Transfer { from: Text, to: Text?, moved_claim: Int? = none, is_whole: Bool = true }

// Returns the same rounds, with the rows that the transfer takes belonging to their new creditor.
pub fn after_transfer(rounds: [Round], transfer: Transfer) -> List<Round> {
  claim keeps_record(rounds, result) and moves_rows(rounds, result, transfer)
  claim if transfer.is_whole { moves_total(rounds, result, transfer.from, transfer.to) }

  rounds.map(round => round_after(round, transfer))
}

fn round_after(round: Round, transfer: Transfer) -> Round {
  claim if transfer.is_whole {
    every key: Text {
      cents_in(result.payments, key)
        == (if key == transfer.from { 0 } else { cents_in(round.payments, key) })
          + if some(key) == transfer.to { cents_in(round.payments, transfer.from) } else { 0 }
    }
  }

  Round { ..round, payments: round.payments.map(it => row_after(it, transfer)) }
}

fn row_after(row: Payment, transfer: Transfer) -> Payment {
  is_tied = transfer.moved_claim is some(number) and row.came_with == number
  if row.payee == transfer.from and (transfer.is_whole or is_tied) {
    return Payment { ..row, payee: transfer.to, came_with: transfer.moved_claim else row.came_with }
  }

  // An edited file could tie anyone's payment to the claim.
  if is_tied { Payment { ..row, came_with: none } } else { row }
}

// The rows that the transfer takes belong to `to`, and no other changes hands. If a claim moves,
// just those rows are marked as having come with it. No other mark changes.
pub spec fn moves_rows(before: [Round], after: [Round], transfer: Transfer) -> Bool {
  after.size == before.size and every i in 0..before.size {
    after[i].payments.size == before[i].payments.size and every j in 0..before[i].payments.size {
      (was, now) = (before[i].payments[j], after[i].payments[j])
      was_tied = transfer.moved_claim is not none and was.came_with == transfer.moved_claim
      goes = was.payee == transfer.from and (transfer.is_whole or was_tied)
      now.payee == (if goes { transfer.to } else { was.payee })
        and if transfer.moved_claim is some(number) {
          (now.came_with == number) == goes and (goes or was_tied or now.came_with == was.came_with)
        } else {
          now.came_with == was.came_with
        }
    }
  }
}

// All that `from` had been paid now counts as paid to `to`, and nobody else's total has changed.
pub spec fn moves_total(before: [Round], after: [Round], from: Text, to: Text?) -> Bool {
  every key: Text {
    kept = if key == from { 0 } else { cents_paid(before, key) }
    cents_paid(after, key) == kept + if some(key) == to { cents_paid(before, from) } else { 0 }
  }
}
