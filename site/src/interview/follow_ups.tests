// What saving a changed claim asks, when the change could reach beyond that claim.
import test_tabs { BrowserTab, css, open_tab, wait }
import ../rules/debt { Debt }
import ../rules/estimate { estimate_case }
import ../rules/fixtures { debt_for, lodge, paid_sample }
import ../sample { sample_case }
import ../views/case_steps { open_with, saved_case, saved_text }
import ../views/round_steps { open_paid }
import ../words/figures { dollars }
import ./steps { answer_yes, rungs, save_claim, save_under }

with test_tabs

fn pledge_new_forklift(tab: BrowserTab) {
  tab.click("Security")
  answer_yes(tab, "Which property", "One that isn’t listed yet")
  tab.type("What was pledged", "Toyota forklift")
  tab.type("What it should sell for", "9500")
}

test "pledging the forklift again under a new name doesn't count it twice without a word" {
  tab = open_tab("/claims/8/change")
  pledge_new_forklift(tab)
  tab.click("Save changes")
  expect open_tab("/case").texts(css(".total strong")) == ["$93,420.00"]
  expect tab.has_text(css("dialog"), "Forklift, worth $9,500.00")
}

fn fund(tab: BrowserTab) -> Text {
  tab.visit("/case")
  tab.texts(css(".total strong"))[0]
}

fn paid(tab: BrowserTab, number: Int) -> Text {
  tab.visit("/claims/{number}")
  tab.texts(css(".forecast dd"))[1]
}

test "the old forklift is removed or kept, as the accountant chooses" {
  (choice, expected) = each(
    ("Remove it from the case", ("$93,420.00", "$30,600.00")),
    ("Keep it in the fund", ("$102,920.00", "$34,269.53")),
  )
  tab = open_tab("/claims/8/change")
  pledge_new_forklift(tab)
  expect tab.is_visible("Saving will ask a question, and your answer may change this.")
  if each(true, false) { tab.click("Save changes") } else { save_claim(tab) }
  tab.click(choice)
  expect tab.address() == "/claims/8"
  expect fund(tab) == expected.0 and paid(tab, 7) == expected.1
}

test "a property is removed or kept when its claim turns out to have no pledge" {
  (choice, expected) = each(
    ("Keep it in the fund", ("$100,420.00", "$2,767.86")),
    ("Remove it from the case", ("$90,920.00", "$2,104.19")),
  )
  tab = open_tab("/claims/8/change")
  tab.click("Security")
  tab.click("No")
  tab.click("Save changes")
  tab.click(choice)
  expect fund(tab) == expected.0 and paid(tab, 8) == expected.1
}

test "canceling the question about a property saves nothing, and keeps the answers" {
  tab = open_tab("/claims/8/change")
  pledge_new_forklift(tab)
  tab.click("Save changes")
  if each(true, false) { tab.click("Cancel") } else { tab.press("escape") }
  expect saved_text(tab) is none and not tab.is_visible(css("dialog"))
  expect tab.value("What was pledged") == "Toyota forklift"
}

type NewPledge = nothing | unlisted | listed(Int)

test "however a pledge is changed, the page asks first just when a property would lose its last" {
  // Claims 7 and 14 share the truck, claim 8 has the forklift alone, and claim 3 has no pledge.
  var case = sample_case()
  lodge(edit case, Debt { ..debt_for(:loan, 100), property: case.debt(7).property })
  number = each(3, 7, 8)
  pledge = each(NewPledge.nothing, :unlisted, :listed(1), :listed(2), :listed(3))

  tab = open_with(case, "/claims/{number}/change")
  tab.click("Security")
  match pledge {
    :nothing => tab.click("No")
    :unlisted => pledge_new_forklift(tab)
    :listed(id) => {
      listed = case.property(id)
      answer_yes(tab, "Which property", "{listed.name} ({dollars(listed.value)})")
    }
  }

  tab.click("Save changes")
  saved = saved_case(tab)
  expect saved.properties.all((id, _) => saved.is_pledged(id))
  if number == 8 and pledge != :listed(3) {
    expect tab.has_text(css("dialog"), "Forklift, worth $9,500.00") and saved == case
  } else {
    expect tab.address() == "/claims/{number}"
  }
}

fn names(case: Case, numbers: [Int]) -> List<Text> {
  numbers.map(it => case.creditor_of(case.debt(it)).name)
}

test "taking a claim back from the wrong creditor doesn't take their own claims with it" {
  tab = open_tab("/")
  save_under(tab, 3, "Dana Ruiz")
  save_under(tab, 3, "Tom Okafor")
  expect names(saved_case(tab), [1, 2]) == ["Dana Ruiz", "Dana Ruiz"]
  tab.click("Move this claim alone")
  expect tab.address() == "/claims/3" and rungs(tab) == ["Priority: wages $6,800.00"]
  expect saved_case(tab) == sample_case()
}

test "a corrected name reaches all of a creditor's claims, and changes no figure" {
  tab = open_tab("/")
  save_under(tab, 2, "Dana Ruiz-Lee")
  tab.click("Correct the name on all")
  save_under(tab, 3, "Thomas Okafor")
  saved = saved_case(tab)
  expect names(saved, [1, 2, 3]) == ["Dana Ruiz-Lee", "Dana Ruiz-Lee", "Thomas Okafor"]
  expect estimate_case(saved).outcomes.map(it => it.slices())
    == estimate_case(sample_case()).outcomes.map(it => it.slices())
}

test "another spelling of the same name asks nothing" {
  tab = open_tab("/")
  save_under(tab, 2, "DANA RUIZ")
  expect names(saved_case(tab), [1, 2]) == ["DANA RUIZ", "DANA RUIZ"]
}

test "one save can ask both questions, and canceling either forgets the choices but not the answers" {
  var case = sample_case()
  lodge(edit case, debt_for(:trade, 100, creditor: "Lakeside Leasing"))
  tab = open_with(case, "/claims/8/change")
  pledge_new_forklift(tab)
  tab.click("Who")
  tab.type("Creditor’s name", "Lee Park")
  expect tab.has_text(css("form .alert"), "Saving will ask whether to correct the name on all")
  tab.click("Save changes")
  if each(true, false) { tab.click("Correct the name on all") }
  tab.click("Cancel")
  expect saved_case(tab) == case and tab.value("Creditor’s name") == "Lee Park"

  // The second half of a double click mustn't answer the next question.
  tab.click("Save changes")
  tab.double_click("Move this claim alone")
  expect saved_case(tab) == case
  wait(1s)
  tab.click("Remove it from the case")
  saved = saved_case(tab)
  expect names(saved, [8, 14]) == ["Lee Park", "Lakeside Leasing"]
  expect saved.properties.values().map(it => it.name)
    == ["Workshop machinery", "Delivery truck", "Toyota forklift"]
}

test "whatever name a claim gets, no other claim changes hands unless the page has asked" {
  // Dana has claims 1 and 2, Tom has just claim 3, and the revenue office has 9 and 10.
  (case, number) = (sample_case(), each(1, 2, 3, 10))
  name = each("Lee Park", "Dana Ruiz-Lee", "Dana Ruiz", "walter pine")
  tab = open_tab("/")
  save_under(tab, number, name)

  saved = saved_case(tab)
  for other in case.debts.keys().filter(it => it != number) {
    expect Answers.for_claim(saved, other) == Answers.for_claim(case, other)
  }

  is_asked = number != 3 and name is "Lee Park" | "Dana Ruiz-Lee"
  expect tab.is_visible(css("dialog")) == is_asked
  if is_asked { expect saved == case } else { expect tab.address() == "/claims/{number}" }
}

test "a last claim doesn't take its creditor's payments to another without a yes" {
  tab = open_paid("/")
  save_under(tab, 3, "Dana Ruiz")
  expect saved_case(tab) == paid_sample()
  for words in ["Tom Okafor", "Dana Ruiz", "$6,800.00"] {
    expect tab.has_text(css("dialog"), words)
  }

  if each(true, false) { tab.click("Cancel") } else { tab.press("escape") }
  expect saved_case(tab) == paid_sample() and tab.value("Creditor’s name") == "Dana Ruiz"

  tab.click("Save changes")
  tab.click("Move the claim")
  expect tab.texts(css(".standing dd"))[1] == "$23,241.96"
  save_under(tab, 3, "Tom Okafor")
  tab.click("Move this claim alone")
  expect tab.texts(css(".standing dd")) == ["$6,800.00", "$6,800.00", "$0.00"]
  tab.click("Payments")
  expect tab.count(css(".overpaid")) == 0
}

test "a last claim doesn't drop its creditor's debt to the company without a yes" {
  tab = open_tab("/")
  save_under(tab, 7, "Quayside Properties")
  expect saved_case(tab) == sample_case()
  for words in ["Northwood Timber", "Quayside Properties", "$6,000.00"] {
    expect tab.has_text(css("dialog"), words)
  }

  tab.click("Cancel")
  expect paid(tab, 7) == "$30,600.00"
  save_under(tab, 13, "Quayside Properties")
  expect tab.address() == "/claims/13"
  save_under(tab, 7, "Northwood Lumber")
  expect tab.texts(css("h1")) == ["Northwood Lumber"] and rungs(tab)[0] == "Offset $6,000.00"
}

test "a move asks just if it's a last claim with payments or a debt, and gives each such sum" {
  // Dana has two claims. Lakeside has had nothing, Tom has been paid, and Northwood also owes.
  (number, sums) = each((1, ""), (8, ""), (3, "$6,800.00"), (7, "$7,111.08 $6,000.00"))
  tab = open_paid("/")
  save_under(tab, number, "priya nair")
  shown = tab.texts(css("dialog p")).join(" ").words().list().filter(it => it.starts_with("$"))
  expect shown.join(" ") == sums and tab.is_visible(css("dialog")) == not sums.is_empty()
  expect (saved_case(tab) == paid_sample()) == not sums.is_empty()
}

test "canceling the question about a property forgets the yes to a handover" {
  tab = open_tab("/claims/7/change")
  tab.type("Creditor’s name", "Quayside Properties")
  tab.click("Security")
  tab.click("No")
  for last in ["Cancel", "Keep it in the fund"] {
    expect saved_case(tab) == sample_case()
    for button in ["Save changes", "Move the claim", last] {
      tab.click(button)
      wait(1s)
    }
  }

  expect names(saved_case(tab), [7]) == ["Quayside Properties"]
}
