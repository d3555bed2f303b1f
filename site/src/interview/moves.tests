// What becomes of a creditor's payments when a claim moves.
import json
import test_tabs { BrowserTab, css, open_tab }
import ../rules/case { Case }
import ../rules/estimate { estimate_case }
import ../rules/fixtures {
  case_v5, case_with, date, debt_for, lodge, paid_sample, pay, record_under,
}
import ../rules/debt { Debt }
import ../rules/money { Usd }
import ../rules/proposal { propose }
import ../rules/ledger { Line, paid_to }
import ../rules/standing { standings }
import ../views/round_steps { open_paid, preview_round }
import ./steps { rungs, save_under }

test "taking back a mistaken move takes back its payments, so nobody is paid twice" {
  var case = paid_sample()
  record_under(edit case, 3, "Dana Ruiz", :move_alone)
  expect paid_to(case.rounds, "danaruiz") == 23_241.96
  record_under(edit case, 3, "Tom Okafor", :move_alone)
  expect (paid_to(case.rounds, "tomokafor"), paid_to(case.rounds, "danaruiz")) == (6_800, 16_441.96)
  expect standings(case, estimate_case(case)).all(it => it.overpaid() == 0)

  round = pay(edit case, "2027-03-01", 10_000)
  expect round.line == Line { class: :ordinary, rate: 292_281 } and round.paid() == 8_830.79
  expect (round.paid_to("danaruiz"), round.paid_to("tomokafor")) == (691.68, 0)
}

test "what came with a claim only leaves with that claim" {
  var case = paid_sample()
  record_under(edit case, 3, "Dana Ruiz", :move_alone)
  (moved, danas, lees) = each(
    (some(2), "23241.96", "0.00"),
    (none, "23241.96", "0.00"),
    (some(3), "16441.96", "6800.00"),
  )
  if moved is some(number) {
    record_under(edit case, number, "Lee Park", :move_alone)
  } else {
    case.remove_debt(3)
  }

  expect "{paid_to(case.rounds, "danaruiz")}" == danas
    and "{paid_to(case.rounds, "leepark")}" == lees
  expect case.rounds[0].payments[1].name == "Tom Okafor"
}

test "what came with a claim still leaves with it after a corrected name" with test_tabs {
  tab = open_paid("/")
  save_under(tab, 3, "Dana Ruiz")
  tab.click("Move the claim")
  save_under(tab, 1, "Dana Ortiz")
  tab.click("Correct the name on all")
  expect tab.texts(css(".standing dd")) == ["$20,558.22", "$23,241.96", "$2,683.74"]
  expect tab.is_visible("Overpaid by")

  save_under(tab, 3, "Tom Okafor")
  tab.click("Move this claim alone")
  expect tab.texts(css(".standing dd")) == ["$6,800.00", "$6,800.00", "$0.00"]
  tab.visit("/claims/1")
  expect tab.texts(css("h1")) == ["Dana Ortiz"] and tab.is_visible("Still to come")
  expect tab.texts(css(".standing dd")) == ["$17,555.00", "$16,441.96", "$1,113.04"]
}

fn letter_says(tab: BrowserTab, number: Int, words: Str) -> Bool {
  tab.visit("/claims/{number}/letter")
  tab.has_text(css(".sheet"), words)
}

test "a claim that moves back brings its payment and reserve, but not its offset" with test_tabs {
  tab = open_paid("/")
  save_under(tab, 7, "Quayside Properties")
  tab.click("Move the claim")
  save_under(tab, 7, "Northwood Timber")
  tab.click("Move this claim alone")
  expect rungs(tab) == ["Secured $18,000.00", "Ordinary $42,000.00", "Rejected $4,000.00"]
  expect tab.texts(css(".forecast dd")) == ["$64,000.00", "$31,810.89"]
  expect letter_says(tab, 7, "been paid $7,111.08 from it, so $6,699.81 is still to come.")
  expect letter_says(tab, 7, "The latest round held $790.12 for you")
  expect letter_says(tab, 11, "You have been paid $3,634.55 from it")
  expect letter_says(tab, 11, "The latest round held nothing for you.")
}

test "money that's only waiting moves with a last claim unasked, and comes back" with test_tabs {
  tab = open_tab("/payments")
  preview_round(tab, "2027-01-15", "14050", least_payment: "25")
  tab.click("Confirm round 1")
  save_under(tab, 3, "Priya Nair")
  expect tab.address() == "/claims/3" and letter_says(tab, 4, "$15.59 is waiting")

  save_under(tab, 3, "Tom Okafor")
  tab.click("Move this claim alone")
  expect letter_says(tab, 3, "$15.59 is waiting")
  expect letter_says(tab, 4, "The latest round held nothing for you.")
}

test "a move that version 5 saved can be taken back, if its round shows who was paid" {
  var case = json.decode<Case>(case_v5)
  expect paid_to(case.rounds, "danaruiz") == 23_241.96
  expect json.encode(case).starts_with(`{"stet_version":6,`)
  record_under(edit case, 3, "Tom Okafor", :move_alone)
  expect (paid_to(case.rounds, "tomokafor"), paid_to(case.rounds, "danaruiz")) == (6_800, 16_441.96)
}

test "an older case's payments stay if it can't show which claim they came with" {
  // Either row could be the one that moved, or Tom's could have come with his other claim.
  (shown, unclear) = each(
    (`"name":"Dana Ruiz","numbers"`, `"name":"Dana Lee","numbers"`),
    (`"numbers":[3]`, `"numbers":[3,13]`),
  )
  var case = json.decode<Case>(case_v5.replace(shown, unclear))
  record_under(edit case, 3, "Tom Okafor", :move_alone)
  expect (paid_to(case.rounds, "tomokafor"), paid_to(case.rounds, "danaruiz")) == (0, 23_241.96)
}

test "a payment that an edited file ties to someone else's claim never goes with it" {
  text =
    json.encode(paid_sample()).replace(`"payee":"danaruiz"`, `"payee":"danaruiz","came_with":3`)
  var case = json.decode<Case>(text)
  for name in ["Dana Ruiz", "Tom Okafor"] { record_under(edit case, 3, name, :move_alone) }
  expect (paid_to(case.rounds, "tomokafor"), paid_to(case.rounds, "danaruiz")) == (6_800, 16_441.96)
}

type Name = ann | bo | cy | di
type Number = Int where 1 <= it <= 5
type Step = move(Number, Name) | correct(Number, Name) | remove(Number) | round(u8)

// What one round paid, held and left waiting for one creditor.
data Parcel { round: Int, sums: (Usd, Usd, Usd), owner: Text, came_with: Int? = none }

// Follows each parcel by README.md's rules, from whose each claim was before a step and after it.
fn follow(edit parcels: List<Parcel>, step: Step, before: Case, after: Case) {
  number = match step {
    :move(it, _) | :correct(it, _) | :remove(it) => it
    :round(_) => return
  }

  (from, to) = (before.debt(number).creditor, after.debts.get(number)?.creditor else "nobody")
  is_gone = not after.creditors.has(from)
  for edit parcel in parcels {
    if parcel.owner != from or to == from { continue }
    if is_gone and not before.creditors.has(to) {
      parcel.owner = to
    } else if to != "nobody" and (is_gone or parcel.came_with == number) {
      parcel = Parcel { ..parcel, owner: to, came_with: number }
    }
  }
}

fn sums_for(name: Name, case: Case) -> List<(Usd, Usd, Usd)> {
  case.rounds.map(
    it => (it.paid_to(name.name), it.held_for(name.name), it.waiting_for(name.name).sum())
  )
}

test "each sum is where the rules put it, and any move can be taken straight back" (
  steps: [Step; 8],
  probe: (Number, Name),
) {
  var case = case_with(10_000), parcels = List<Parcel>()
  for (name, amount, disputed) in [
    ("ann", 900, 0), ("ann", 700, 0), ("bo", 800, 300), ("cy", 20, 0), ("cy", 30, 0),
  ] {
    lodge(edit case, Debt {
      ..debt_for(:loan, Usd.units(amount * 100), name),
      disputed: Usd.units(disputed * 100),
    })
  }

  first: List<Step> = [:round(100)]
  for step in first + steps[..] {
    before = copy case
    match step {
      :move(number, _) | :correct(number, _) | :remove(number) if not case.debts.has(number) =>
        continue
      :move(number, name) => record_under(edit case, number, name.name, :move_alone)
      :correct(number, name) => record_under(edit case, number, name.name, :correction)
      :remove(number) => case.remove_debt(number)
      :round(amount) => {
        proposal = propose(case, date("2027-01-15"), Usd.units(Int(amount) * 100), 5) catch _ {
          continue
        }

        for it in proposal.round.payments {
          parcels.push(Parcel {
            round: case.rounds.size,
            sums: (it.amount, it.reserve, it.waiting),
            owner: it.name,
          })
        }

        _ = proposal.record_in(edit case)
      }
    }

    follow(edit parcels, step, before, case)
    var returned = copy case
    if case.debts.get(probe.0) is some(debt) {
      for name in [probe.1.name, debt.creditor[..]] {
        record_under(edit returned, probe.0, name, :move_alone)
      }
    }

    for name in Name.all {
      expect sums_for(name, returned) == sums_for(name, case)
      for round, sums in sums_for(name, case) {
        theirs =
          parcels.filter(it => it.round == round and it.owner == name.name).map(it => it.sums)
        expect sums == (theirs.sum(it => it.0), theirs.sum(it => it.1), theirs.sum(it => it.2))
      }
    }
  }
}
