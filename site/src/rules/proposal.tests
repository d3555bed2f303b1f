// Compares rounds with the slow model, and with sums done by hand.
import ../interview/answers { Answers }
import ../interview/saving { record_answers }
import ../sample { sample_case }
import ./case { Details }
import ./debt { Debt }
import ./fixtures {
  case_with, date, debt_for, lodge, new_debt, paid_sample, pay, record_under, span, waiting_sample,
}
import ./ledger { full_rate, paid_to }
import ./model { Cents, Entry, SmallCase, SmallRound }
import ./scheme { Kind }
import ./standing { standing_of }

fn second_round(case: Case, amount: Amount, least_payment: Amount = 0) -> Round {
  propose(case, date("2027-02-15"), amount, least_payment).round
}

fn rows(round: Round) -> List<Text> {
  round.payments.map(it => "{it.name} {it.amount}, holding {it.reserve}")
}

fn waiting(round: Round) -> List<Text> {
  round.payments.filter(it => it.waiting > 0).map(it => "{it.name} {it.waiting}")
}

test "a first round of $30,000 stops in the wages" {
  expect round_limit(sample_case()) == 93_420
  round = propose(sample_case(), date("2027-01-15"), 30_000).round
  expect round.line == Line { class: :wages, rate: 733_944 } and round.remainder() == 0.03
  expect rows(round) == [
    "Dana Ruiz 11009.16, holding 0.00",
    "Tom Okafor 4990.81, holding 0.00",
    "Marsh & Bell 14000.00, holding 0.00",
  ]
}

test "a first round of $80,000 holds a reserve for Northwood, and $500 more would all be held" {
  case = paid_sample()
  round = case.rounds[0]
  expect round.line == Line { class: :ordinary, rate: 197_530 }
  expect (round.paid(), round.reserve(), round.remainder()) == (79_209.78, 790.12, 0.10)
  expect rows(round) == [
    "Dana Ruiz 16441.96, holding 0.00",
    "Tom Okafor 6800.00, holding 0.00",
    "Priya Nair 3296.29, holding 0.00",
    "First Coastal Bank 5925.90, holding 0.00",
    "Northwood Timber 7111.08, holding 790.12",
    "State Revenue Office 22000.00, holding 0.00",
    "Quayside Properties 3634.55, holding 0.00",
    "Marsh & Bell 14000.00, holding 0.00",
  ]

  expect round_limit(case) == 14_210.22
  expect second_round(case, 500) fails Refusal.pays_nobody(500)
}

test "a withdrawn dispute's reserve is paid to its creditor, and to nobody else" {
  var case = paid_sample()
  _ = record_answers(Answers { ..Answers.for_claim(case, 7), is_disputed: false }, edit case)
  round = pay(edit case, "2027-02-15", 790.22)
  expect round.line == Line { class: :ordinary, rate: 197_530 } and round.remainder() == 0.10
  expect rows(round) == ["Northwood Timber 790.12, holding 0.00"]
  expect round.payments[0].total == 7_901.20 and case.rounds[0] == paid_sample().rounds[0]
}

test "a final dispute holds nothing back, and undoing a round restores the limit" {
  var case = paid_sample()
  _ = record_answers(Answers { ..Answers.for_claim(case, 7), is_dispute_final: true }, edit case)
  round = pay(edit case, "2027-02-15", 14_210.22)
  expect round.line == Line { class: :ordinary, rate: 350_000 } and round.remainder() == 0
  expect rows(round) == [
    "Dana Ruiz 1113.04, holding 0.00",
    "Priya Nair 228.71, holding 0.00",
    "First Coastal Bank 4574.10, holding 0.00",
    "Northwood Timber 5488.92, holding 0.00",
    "Quayside Properties 2805.45, holding 0.00",
  ]

  expect round_limit(case) == 0
  case.undo_round(2)
  expect round_limit(case) == 14_210.22
}

test "a new creditor catches up before anyone else is paid again" {
  var case = paid_sample()
  lodge(edit case, new_debt(:trade, 10_000, "Lee Park"))
  small = second_round(case, 1_500)
  expect small.line == Line { class: :ordinary, rate: 150_000 }
  expect rows(small) == ["Lee Park 1500.00, holding 0.00"]

  large = second_round(case, 5_000)
  expect large.line == Line { class: :ordinary, rate: 218_374 } and large.paid() == 4_126.40
  expect rows(large).has("Lee Park 2183.74, holding 0.00")
  expect rows(large).has("First Coastal Bank 625.32, holding 0.00")
  expect rows(large).has("Northwood Timber 750.38, holding 873.50")
}

test "a new claim that takes part of a cap isn't paid what its creditor has already had" {
  var case = paid_sample()
  wages = Debt { ..new_debt(:wages, 6_000, "Dana Ruiz"), period: span("2026-03-01", "2026-09-30") }
  lodge(edit case, wages, owes_company: 1_200)
  expect estimate_case(case).outcome(14)?.amount_at(:general(:wages)) == 5_074.76
  round = second_round(case, 2_000)
  expect round.line == Line { class: :ordinary, rate: 197_769 }
  expect round.paid_to("danaruiz") == 1_188.36 and round.payments[0].numbers == [1, 2, 14]
}

test "another's open dispute lowers the limit, and holds money for a fully secured creditor" {
  var case = sample_case()
  _ = record_answers(
    Answers { ..Answers.for_claim(case, 8), is_disputed: true, disputed: 5_000 },
    edit case,
  )
  lodge(edit case, Debt { ..new_debt(:loan, 6_000, "Lee Park"), property: case.debt(8).property })
  expect estimate_case(case).fund == 92_420 and round_limit(case) == 90_920
  expect propose(case, date("2027-01-15"), 90_920.01) fails Refusal.over_limit(90_920)
  round = pay(edit case, "2027-01-15", 90_920)
  expect round.line == Line { class: :ordinary, rate: 299_106 } and round.remainder() == 0.05
  expect round.held_for("northwoodtimber") == 1_196.43 and round.reserve() == 2_243.30
  expect rows(round).has("Lee Park 0.00, holding 1046.87")
}

test "a creditor who's overpaid by a claim's move gets nothing, and gives nothing back" {
  var case = paid_sample()
  for name in ["Thomas Okafor", "Dana Ruiz"] { record_under(edit case, 3, name) }

  round = pay(edit case, "2027-02-15", 1_000)
  expect round.line == Line { class: :ordinary, rate: 199_864 }
  expect (round.paid(), round.reserve()) == (200.48, 799.46)
  expect paid_to(case.rounds, "danaruiz") == 23_241.96
}

test "a round can be on the filing day or the last round's, but not before" {
  expect propose(sample_case(), date("2026-09-29"), 1) fails Refusal.before_filing(_)
  expect propose(sample_case(), date("2026-09-30"), 1).round.paid() > 0
  expect propose(paid_sample(), date("2027-01-14"), 900) fails Refusal.before_last_round(_)
  expect propose(paid_sample(), date("2027-01-15"), 900).round.paid() > 0
}

test "a round that finishes a class goes on to the next that needs money, or to the very end" {
  var case = case_with(500)
  expect second_round(case, 500) fails Refusal.pays_nobody(0)
  for kind in [Kind.wages, :loan] { lodge(edit case, debt_for(kind, 100)) }
  expect second_round(case, 0) fails Refusal.pays_nobody(0)
  expect second_round(case, 100).line == Line { class: :ordinary, rate: 0 }
  round = second_round(case, 500)
  expect round.line == Line { class: :deferred, rate: full_rate } and round.remainder() == 300
}

test "the limit is zero, and no less, if the fund falls below what's been paid" {
  var case = paid_sample()
  case.set_details(Details { ..case.details, free_money: 0 })
  expect round_limit(case) == 0
}

test "a round isn't recorded in a case that has changed, or recorded twice" {
  proposal = propose(sample_case(), date("2027-01-15"), 80_000)
  var case = sample_case()
  if each(true, false) { case.remove_debt(13) } else { expect proposal.record_in(edit case) }
  before = copy case
  expect not proposal.record_in(edit case) and case == before
}

test "a least payment that nobody is under changes nothing else in a round" {
  round = propose(sample_case(), date("2027-01-15"), 80_000, least_payment: 25).round
  expect round == Round { ..paid_sample().rounds[0], least_payment: 25 }
}

test "payments under the least payment wait in the remainder, and are still to come" {
  case = waiting_sample()
  round = case.rounds[1]
  expect round.line == Line { class: :ordinary, rate: 199_689 }
  expect rows(round) == [
    "Dana Ruiz 0.00, holding 0.00",
    "Priya Nair 0.00, holding 0.00",
    "First Coastal Bank 64.77, holding 0.00",
    "Northwood Timber 77.72, holding 798.76",
    "Quayside Properties 39.72, holding 0.00",
  ]

  expect waiting(round) == ["Dana Ruiz 15.76", "Priya Nair 3.24"]
  expect (round.paid(), round.waiting(), round.remainder()) == (182.21, 19, 19.03)
  expect round_limit(case) == 14_028.01
  priya = standing_of("priyanair", case, estimate_case(case))
  expect (priya.paid, priya.to_come()) == (3_296.29, 228.71)
}

test "a later round works out a payment that waited afresh" {
  round = propose(waiting_sample(), date("2027-03-01"), 1_000, least_payment: 25).round
  expect round.line == Line { class: :ordinary, rate: 201_563 }
  expect (round.paid(), round.reserve(), round.remainder()) == (187.60, 806.26, 6.14)
  expect round.paid_to("danaruiz") == 29.44 and waiting(round) == ["Priya Nair 6.05"]

  plain = propose(waiting_sample(), date("2027-03-01"), 1_000).round
  expect plain.line == round.line and plain.paid_to("priyanair") == 6.05
  expect (plain.paid(), plain.waiting(), plain.remainder()) == (193.65, 0, 0.09)
}

test "a creditor's whole payment counts, and is paid if it equals the least payment" {
  round = second_round(paid_sample(), 1_000, least_payment: 15.76)
  expect round.paid_to("danaruiz") == 15.76 and round.paid() == 197.97
  expect waiting(round) == ["Priya Nair 3.24"]
  expect waiting(second_round(paid_sample(), 1_000, least_payment: 15.77))
    == ["Dana Ruiz 15.76", "Priya Nair 3.24"]
}

test "a round is refused if every payment would wait, but not if one is paid" {
  expect second_round(paid_sample(), 1_000, least_payment: 100) fails Refusal.all_would_wait(77.72)
  expect second_round(paid_sample(), 500, least_payment: 100) fails Refusal.pays_nobody(500)
  round = second_round(paid_sample(), 1_000, least_payment: 70)
  expect round.paid_to("northwoodtimber") == 77.72 and round.paid() == 77.72
  expect (round.reserve(), round.waiting(), round.remainder()) == (798.76, 123.49, 123.52)
}

test "wages can wait while other wages are paid, and someone who only waited can be removed" {
  var case = sample_case()
  round = pay(edit case, "2027-01-15", 14_050, least_payment: 25)
  expect round.line == Line { class: :wages, rate: 2_293 } and round.remainder() == 15.61
  expect (round.paid_to("marsh&bell"), round.paid_to("danaruiz")) == (14_000, 34.39)
  case.remove_debt(3)
  expect not case.debts.has(3) and waiting(case.rounds[0]) == ["Tom Okafor 15.59"]
}

test "a round is refused if it would pay a lower class while a higher one waits" {
  var case = sample_case()
  lodge(edit case, new_debt(:wages, 20, "Lee Park"))
  lodge(edit case, new_debt(:deposit, 10, "Kim Cho"))
  expect second_round(case, 80_000, least_payment: 25) fails Refusal.out_of_turn("Kim Cho", 10)
  expect second_round(case, 80_000, least_payment: 20) fails Refusal.out_of_turn("Kim Cho", 10)
  expect second_round(case, 80_000, least_payment: 10).waiting() == 0
}

test "a higher class can wait if the line is in a lower one, so long as that waits too" {
  var case = case_with(500)
  lodge(edit case, debt_for(:wages, 100, "ann"))
  lodge(edit case, debt_for(:wages, 10, "bo"))
  lodge(edit case, debt_for(:loan, 100, "cy"))
  round = second_round(case, 134.99, least_payment: 25)
  expect round.line.class == :ordinary and waiting(round) == ["bo 10.00", "cy 24.99"]
  expect second_round(case, 135, least_payment: 25) fails Refusal.out_of_turn("bo", 10)

  // One cent of Ann's payment would be for her loan.
  lodge(edit case, debt_for(:loan, 100, "ann"))
  expect second_round(case, 110.02, least_payment: 25) fails Refusal.out_of_turn("bo", 10)
}

// Before each round, the case changes in every way, apart from who its creditors are.
data Step {
  entries: [Entry; 6],
  owes: [Cents; 3],
  values: [Cents; 2],
  money: u8,
  share: u8,
  least: Cents,
}

test "each round is the slow model's, and takes nobody beyond their estimate" (steps: [Step; 3]) {
  var rounds = List<Round>(), had = [0; 3]
  for Step { entries, owes, values, money, share, least } in steps {
    spread =
      List.filled_by(6, i => if i < 3 { Entry { ..entries[i], creditor: i } } else { entries[i] })
    small = SmallCase { entries: spread, owes, values, money }
    var case = small.case()
    for round in rounds { case.add_round(round) }

    model = SmallRound(small, had)
    expect round_limit(case).units == model.limit
    amount = model.limit - Int(share) % (model.limit + 1)
    plain = share_out(case, date("2027-01-15"), Usd.units(amount), 0)
    expect model.is_furthest(plain.line, amount)

    // If the least payment is refused, the accountant goes on without one.
    var is_refused = false
    round = share_out(case, plain.date, plain.amount, Usd.units(least)) catch _ {
      is_refused = true
      copy plain
    }

    expect round.line == plain.line and is_refused == not model.is_in_turn(plain.line, least)
    for who in 0..3 {
      (paid, held) = (round.paid_to("{who}").units, round.held_for("{who}").units)
      expect (paid, held, round.waiting_for("{who}").sum().units)
        == model.row(who, round.line, if is_refused { 0 } else { least })
      expect (plain.paid_to("{who}").units, plain.held_for("{who}").units)
        == model.payment_and_reserve(who, round.line)
      had[who] += paid
      expect paid == 0 or had[who] <= small.estimate_for(who)
    }

    rounds.push(round)
  }
}
