import ../sample { sample_case }
import ./fixtures { case_v1, case_v2, case_v3, case_v4, case_with, date, debt_for, lodge }
import ./ledger { Line, total_paid }

test "a removed claim's number isn't used again, and its creditor goes with their last claim" {
  var case = case_with(0)
  lodge(edit case, debt_for(:wages, 1))
  lodge(edit case, debt_for(:wages, 2))
  case.remove_debt(2)
  expect case.creditors.keys() == ["ann"]
  case.remove_debt(1)
  lodge(edit case, debt_for(:wages, 3, creditor: "bo"))
  expect case.creditors.keys() == ["bo"] and case.debts.keys() == [3]
}

test "a new name reaches all of a creditor's claims, and nobody else's" {
  var case = case_with(0)
  for creditor in ["ann", "bo", "ann"] { lodge(edit case, debt_for(:wages, 1, creditor)) }
  case.rename_creditor("ann", Creditor { name: "Anne" })
  expect case.debts.map((_, debt) => case.creditor_of(debt).name) == ["Anne", "bo", "Anne"]
}

test "property can't be removed while it's pledged" {
  var case = case_with(0)
  van = case.set_property(none, Property { name: "Van", value: 900 }) else panic("it's new")
  lodge(edit case, Debt { ..debt_for(:loan, 100), property: van })
  case.remove_property(van)
  expect case.properties.has(van)
  case.remove_debt(1)
  case.remove_property(van)
  expect case.properties.is_empty()
}

test "a case reads back from JSON, unless it has been made inconsistent" {
  var case = case_with(5)
  lodge(edit case, debt_for(:wages, 100))
  text = json.encode(case)
  expect json.try_decode<Case>(text) == case
  (good, bad) = each(
    (`"creditor":"ann"`, `"creditor":"bo"`),
    (`"name":"ann"`, `"name":"bo"`),
    (`"disputed":0.00`, `"disputed":100.01`),
    (`"next_number":2`, `"next_number":1`),
  )
  expect json.try_decode<Case>(text.replace(good, bad)) is none
}

test "a case from the first version is read with its two spellings joined, and reads back" {
  case = json.decode<Case>(case_v1)
  expect case.creditors.values() == [
    Creditor { name: "J.P. Hart", address: "2 Mill Lane", owes_company: 100 },
    Creditor { name: "Ann Lee" },
  ]
  expect case.debts.map((_, debt) => debt.creditor) == ["jphart", "jphart", "annlee"]
  expect json.try_decode<Case>(json.encode(case)) == case
}

test "a case from the second version is read with its two spellings joined, and reads back" {
  case = json.decode<Case>(case_v2)
  expect case.creditors.values() == [Creditor { name: "Ali Yılmaz", owes_company: 100 }]
  expect case.debts.map((_, debt) => debt.creditor) == ["aliyilmaz", "aliyilmaz"]
  expect json.try_decode<Case>(json.encode(case)) == case
}

test "a case that was saved before pledges had dates is read with them blank" {
  case = json.decode<Case>(case_v3)
  expect case == sample_case()
  expect case.debts.all((_, debt) => debt.pledge_day() == debt.period.first)
}

test "a dispute that was saved before any could be final is open" {
  debt = copy json.decode<Case>(case_v3).debt(7)
  expect debt.disputed == 4_000 and not debt.is_dispute_final
}

test "joined creditors keep the first name and address, the larger debt, and insider status" {
  one = Creditor { name: "J.P.", address: "Here", owes_company: 5 }
  other = Creditor { name: "JP", address: "There", is_insider: true, owes_company: 7 }
  expect merged(one, other) == Creditor { ..one, is_insider: true, owes_company: 7 }
  expect merged(other, one) == other
}

// Ann has claims 1 and 2, and is paid $5. Bo has claim 3, and is paid $7. Cy only has $9 held.
fn paid_case() -> Case {
  var case = case_with(100)
  for creditor in ["ann", "ann", "bo", "cy"] { lodge(edit case, debt_for(:loan, 100, creditor)) }
  case.add_round(Round {
    date: date("2026-08-01"),
    amount: 22,
    line: Line { class: :ordinary, rate: 50_000 },
    payments: [
      Payment { payee: "ann", name: "ann", numbers: [1, 2], amount: 5, total: 5, reserve: 0 },
      Payment { payee: "bo", name: "bo", numbers: [3], amount: 7, total: 7, reserve: 0 },
      Payment { payee: "cy", name: "cy", numbers: [4], amount: 0, total: 0, reserve: 9 },
    ],
  })

  case
}

fn move(edit case: Case, number: Int, name: Str) {
  _ = case.record(number, Creditor { name }, debt_for(:loan, 100, name))
}

fn payees(case: Case) -> List<Text> { case.rounds[0].payments.map(it => it.payee else "nobody") }

test "payments follow a new name, and the schedule keeps the old one" {
  var case = paid_case()
  case.rename_creditor("ann", Creditor { name: "Anne" })
  expect payees(case) == ["anne", "bo", "cy"] and case.rounds[0].payments[0].name == "ann"
}

test "payments stay while a creditor has a claim, and go with the last one" {
  var case = paid_case()
  move(edit case, 1, "bo")
  expect payees(case) == ["ann", "bo", "cy"]
  move(edit case, 2, "bo")
  move(edit case, 4, "di")
  expect payees(case) == ["bo", "bo", "di"] and paid_to(case.rounds, "bo") == 12
}

test "a paid creditor's last claim stays until their round is undone" {
  var case = paid_case()
  for number in 1..=3 { case.remove_debt(number) }
  expect case.debts.keys() == [2, 3, 4] and total_paid(case.rounds) == 12
  case.undo_round(1)
  case.remove_debt(3)
  expect case.debts.keys() == [2, 4] and case.rounds.is_empty()
}

test "what was held for someone who's removed doesn't pass to a newcomer with their name" {
  var case = paid_case()
  case.remove_debt(4)
  lodge(edit case, debt_for(:loan, 100, "cy"))
  expect case.rounds[0].held_for("cy") == 0 and case.rounds[0].reserve() == 9
}

test "only the latest round is undone" {
  var case = paid_case()
  case.add_round(copy case.rounds[0])
  for number in [0, 1, 3] { case.undo_round(number) }
  expect case.rounds.size == 2
  case.undo_round(2)
  expect case == paid_case()
}

test "rounds read back from JSON, unless they don't add up or a payment is nobody's" {
  text = json.encode(paid_case())
  expect json.try_decode<Case>(text) == paid_case()
  (good, bad) = each(
    (`"amount":22.00`, `"amount":20.99`),
    (`"payee":"bo"`, `"payee":"di"`),
    (`"payee":"bo"`, `"payee":null`),
    (`"rate":50000`, `"rate":1000001`),
  )
  expect json.try_decode<Case>(text.replace(good, bad)) is none
}

test "an older case has no rounds, and is saved again as a version that older pages refuse" {
  case = json.decode<Case>(each(case_v1, case_v2, case_v3))
  expect case.rounds.is_empty() and json.encode(case).starts_with(`{"stet_version":6,`)
}

test "a round from version 4 has no least payment, and is saved again as a version that it refuses" {
  case = json.decode<Case>(case_v4)
  expect case == paid_case() and case.rounds[0].least_payment == 0
  expect json.encode(case).starts_with(`{"stet_version":6,`)
}

// A round with a least payment of $5 has paid Ann $6. Bo's $3 and Cy's $4 wait.
fn waiting_case() -> Case {
  var case = paid_case()
  row = Payment { payee: none, name: "", numbers: [], amount: 0, total: 0, reserve: 0 }
  case.add_round(Round {
    date: date("2026-09-01"),
    amount: 13,
    line: Line { class: :ordinary, rate: 80_000 },
    payments: [
      Payment { ..row, payee: "ann", name: "ann", numbers: [1, 2], amount: 6, total: 11 },
      Payment { ..row, payee: "bo", name: "bo", numbers: [3], total: 7, waiting: 3 },
      Payment { ..row, payee: "cy", name: "cy", numbers: [4], waiting: 4 },
    ],
    least_payment: 5,
  })

  case
}

test "what waits follows a new name and a last claim, and isn't counted as paid" {
  var case = waiting_case()
  case.rename_creditor("bo", Creditor { name: "Bob" })
  expect case.rounds[1].waiting_for("bob") == [3] and case.rounds[1].waiting_for("bo") == []
  move(edit case, 4, "bob")
  expect case.rounds[1].waiting_for("bob") == [3, 4] and case.rounds[1].waiting_for("ann") == []
  expect paid_to(case.rounds, "bob") == 7 and total_paid(case.rounds) == 18
}

test "what waited for someone who's removed doesn't pass to a newcomer with their name" {
  var case = waiting_case()
  case.remove_debt(4)
  lodge(edit case, debt_for(:loan, 100, "cy"))
  expect case.rounds[1].waiting_for("cy") == [] and case.rounds[1].waiting() == 7
}

test "what waits reads back from JSON, unless it's over the remainder, too large or partly paid" {
  text = json.encode(waiting_case())
  expect json.try_decode<Case>(text) == waiting_case()
  (good, bad) = each(
    (`"amount":13.00`, `"amount":12.99`),
    (`"least_payment":5.00`, `"least_payment":4.00`),
    (`"amount":6.00`, `"amount":5.00,"waiting":1.00`),
  )
  expect json.try_decode<Case>(text.replace(good, bad)) is none
}
