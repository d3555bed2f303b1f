import ../sample { sample_case }
import ./fixtures { case_v1, case_v2, case_v3, case_with, debt_for, lodge }

test "a removed claim's number isn't used again, and its creditor goes with their last claim" {
  var case = case_with(0)
  lodge(edit case, debt_for(:wages, 1))
  lodge(edit case, debt_for(:wages, 2))
  case.remove_debt(2)
  expect case.creditors.keys() == ["ann"]
  case.remove_debt(1)
  lodge(edit case, debt_for(:wages, 3, creditor: "bo"))
  expect case.creditors.keys() == ["bo"] and case.debts.keys() == [3]
}

test "a new name reaches all of a creditor's claims, and nobody else's" {
  var case = case_with(0)
  for creditor in ["ann", "bo", "ann"] { lodge(edit case, debt_for(:wages, 1, creditor)) }
  case.rename_creditor("ann", Creditor { name: "Anne" })
  expect case.debts.map((_, debt) => case.creditor_of(debt).name) == ["Anne", "bo", "Anne"]
}

test "property can't be removed while it's pledged" {
  var case = case_with(0)
  van = case.set_property(none, Property { name: "Van", value: 900 }) else panic("it's new")
  lodge(edit case, Debt { ..debt_for(:loan, 100), property: van })
  case.remove_property(van)
  expect case.properties.has(van)
  case.remove_debt(1)
  case.remove_property(van)
  expect case.properties.is_empty()
}

test "a case reads back from JSON, unless it has been made inconsistent" {
  var case = case_with(5)
  lodge(edit case, debt_for(:wages, 100))
  text = json.encode(case)
  expect json.try_decode<Case>(text) == case
  (good, bad) = each(
    (`"creditor":"ann"`, `"creditor":"bo"`),
    (`"name":"ann"`, `"name":"bo"`),
    (`"disputed":0.00`, `"disputed":100.01`),
    (`"next_number":2`, `"next_number":1`),
  )
  expect json.try_decode<Case>(text.replace(good, bad)) is none
}

test "a case from the first version is read with its two spellings joined, and reads back" {
  case = json.decode<Case>(case_v1)
  expect case.creditors.values() == [
    Creditor { name: "J.P. Hart", address: "2 Mill Lane", owes_company: 100 },
    Creditor { name: "Ann Lee" },
  ]
  expect case.debts.map((_, debt) => debt.creditor) == ["jphart", "jphart", "annlee"]
  expect json.try_decode<Case>(json.encode(case)) == case
}

test "a case from the second version is read with its two spellings joined, and reads back" {
  case = json.decode<Case>(case_v2)
  expect case.creditors.values() == [Creditor { name: "Ali Yılmaz", owes_company: 100 }]
  expect case.debts.map((_, debt) => debt.creditor) == ["aliyilmaz", "aliyilmaz"]
  expect json.try_decode<Case>(json.encode(case)) == case
}

test "a case that was saved before pledges had dates is read with them blank" {
  case = json.decode<Case>(case_v3)
  expect case == sample_case()
  expect case.debts.all((_, debt) => debt.pledge_day() == debt.period.first)
}

test "a dispute that was saved before any could be final is open" {
  debt = copy json.decode<Case>(case_v3).debt(7)
  expect debt.disputed == 4_000 and not debt.is_dispute_final
}

test "joined creditors keep the first name and address, the larger debt, and insider status" {
  one = Creditor { name: "J.P.", address: "Here", owes_company: 5 }
  other = Creditor { name: "JP", address: "There", is_insider: true, owes_company: 7 }
  expect merged(one, other) == Creditor { ..one, is_insider: true, owes_company: 7 }
  expect merged(other, one) == other
}
