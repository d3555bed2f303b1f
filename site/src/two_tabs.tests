// What one tab does while another changes the case.
import json
import test_tabs { BrowserTab, css, open_tab }
import ./interview/answers { Answers }
import ./interview/steps {
  answer_yes, begin_claim, complaint, give_dates, rungs, save_claim, save_under,
}
import ./rules/case { Case }
import ./rules/fixtures { case_v1 }
import ./views/case_steps { choose_file, saved_text }
import ./views/round_steps { open_paid, preview_round }

with test_tabs

fn rename_dana(name: Str, choice: Str = "Correct the name on all") {
  other = open_tab("/claims/2/change")
  other.type("Creditor’s name", name)
  other.click("Save changes")
  other.click(choice)
}

fn open_acme() {
  other = open_tab("/case")
  choose_file(other, case_v1)
  expect other.texts(css("h1")) == ["Acme"]
}

test "two tabs interview the same new creditor at once, and both claims share one cap" {
  (one, other) = (open_tab("/"), open_tab("/"))
  for tab in [one, other] {
    begin_claim(tab, "Lee Park", "A customer’s deposit", "2000")
    give_dates(tab)
  }

  one.click("Offset")
  answer_yes(one, "Total that they owed", "100")
  save_claim(one)
  save_claim(other)
  expect rungs(one) == ["Priority: customer deposits $2,000.00"]
  expect rungs(other)
    == ["Offset $100.00", "Priority: customer deposits $1,000.00", "Ordinary $900.00"]
}

test "a creditor whom another tab renames doesn't get a second cap under their old name" {
  tab = open_tab("/")
  begin_claim(tab, "Dana Ruiz", "Wages or holiday pay", "4000")
  give_dates(tab)
  rename_dana("Dana Ruiz-Lee")
  save_claim(tab)
  expect tab.texts(css("h1")) == ["Dana Ruiz-Lee"] and rungs(tab) == ["Ordinary $4,000.00"]
}

test "an interview stays with its creditor when another tab moves one of their claims alone" {
  tab = open_tab("/")
  begin_claim(tab, "Dana Ruiz", "Wages or holiday pay", "4000")
  give_dates(tab)
  rename_dana("Lee Park", choice: "Move this claim alone")
  save_claim(tab)
  expect tab.texts(css("h1")) == ["Dana Ruiz"] and rungs(tab) == ["Ordinary $4,000.00"]
}

test "an offset that's been typed outlasts another tab's claim for the same new creditor" {
  (tab, other) = (open_tab("/"), open_tab("/"))
  for it in [tab, other] {
    begin_claim(it, "Lee Park", "Money lent", "2000")
    give_dates(it)
  }

  tab.click("Offset")
  answer_yes(tab, "Total that they owed", "2100")
  save_claim(other)
  save_claim(tab)
  expect rungs(tab) == ["Offset $100.00", "Ordinary $1,900.00"]
}

test "a pledge doesn't pass to another case's property that has the same id" {
  tab = open_tab("/")
  begin_claim(tab, "Lee Park", "Money lent", "4000")
  give_dates(tab, arose: "2026-01-05", received: "2026-09-01")
  answer_yes(tab, "Which property", "Workshop machinery ($120,000.00)")
  tab.click("Next")
  open_acme()
  save_claim(tab)
  expect complaint(tab) == "Say what was pledged."
}

test "a claim that another tab removes can't be saved back" {
  (one, other) = (open_tab("/claims/3/change"), open_tab("/claims/3"))
  other.click("Remove")
  other.click("Remove the claim")
  expect one.is_visible("This case has no claim 3")
}

test "an open interview takes another tab's change to its claim, and doesn't undo it" {
  (one, other) = (open_tab("/claims/3/change"), open_tab("/claims/3/change"))
  other.click("What")
  other.type("Amount claimed", "5000")
  other.click("Save changes")
  one.click("Save changes")
  expect one.address() == "/claims/3" and rungs(one) == ["Priority: wages $5,000.00"]
}

test "a pledge can't be saved once another tab has removed its property" {
  tab = open_tab("/claims/8")
  for it in ["Remove", "Remove the claim"] { tab.click(it) }
  begin_claim(tab, "Lee Park", "Money lent", "4000")
  give_dates(tab)
  answer_yes(tab, "Which property", "Forklift ($9,500.00)")
  expect rungs(tab) == ["Secured $4,000.00"]

  other = open_tab("/case")
  for it in ["Change Forklift", "Remove"] { other.click(it) }
  expect rungs(tab) == ["Ordinary $4,000.00"]
  save_claim(tab)
  expect complaint(tab) == "That property has been removed from the case. Choose another."
  expect open_tab("/").is_visible("12 claims")
}

test "an unsaved date for a pledge gives way to the one that another tab saves" {
  field = "Date of the pledge (optional)"
  (tab, other) = (open_form(:lease), open_form(:lease))
  tab.type(field, "2026-06-01")
  other.type(field, "2025-01-02")
  other.click("Save changes")
  expect tab.is_visible("Who is claiming?")
  tab.click("Security")
  expect tab.value(field) == "2025-01-02"
}

test "renaming a property doesn't undo the value that another tab gave it" {
  (tab, other) = (open_tab("/case"), open_tab("/case"))
  for it in [tab, other] { it.click("Change Forklift") }
  other.type("What it should sell for", "20000")
  other.click("Save")
  tab.type("What it is", "Red forklift")
  tab.click("Save")
  expect tab.is_visible("Worth $20,000.00, and secures $7,000.00")
}

table Form | address: Str       | opener: Str       | save: Str {
  salary   | "/claims/1/change" | "What"            | "Save changes"
  lease    | "/claims/8/change" | "Security"        | "Save changes"
  details  | "/case"            | "Download"        | "Save and rank again"
  property | "/case"            | "Change Forklift" | "Save"
}

table Edit | form: Form | page: Str? | field: Str                          | text: Str {
  rename   | :salary    | "Who"      | "Creditor’s name"                   | "Dana Lee"
  respell  | :salary    | "Who"      | "Creditor’s name"                   | "DANA RUIZ"
  move     | :salary    | "Who"      | "Creditor’s name"                   | "Tom Okafor"
  address  | :salary    | "Who"      | "Address for the letter (optional)" | "2 Mill Lane"
  offset   | :salary    | "Offset"   | "Total that they owed"              | "5"
  amount   | :lease     | "What"     | "Amount claimed"                    | "5"
  cap      | :details   | none       | "Cap on wages"                      | "5"
  relabel  | :property  | none       | "What it is"                        | "Red forklift"
  revalue  | :property  | none       | "What it should sell for"           | "5"
}

fn open_form(form: Form) -> BrowserTab {
  tab = open_tab(form.address)
  tab.click(form.opener)
  tab
}

// Makes the change in a tab of its own, and returns the case as that tab saved it.
fn save_elsewhere(change: Edit) -> Text {
  other = open_form(change.form)
  if change.page is some(page) { other.click(page) }
  other.type(change.field, change.text)
  other.click(change.form.save)
  if other.is_visible("Correct the name on all") { other.click("Correct the name on all") }
  saved_text(other) else panic("the other tab saved nothing")
}

test "saving a form that hasn't been touched never undoes what another tab saved meanwhile" {
  (form, change) = (each(Form.all), each(Edit.all))
  tab = open_form(form)
  saved = save_elsewhere(change)
  tab.click(form.save)
  expect saved_text(tab) == saved
}

test "a yes to removing the sample's claim 1 doesn't remove another case's" {
  tab = open_tab("/claims/1")
  tab.click("Remove")
  open_acme()
  tab.click("Remove the claim")
  expect open_tab("/").is_visible("3 claims")
}

test "no yes destroys what another tab saved while the question was open" {
  (address, ask, yes) = each(
    ("/claims/1", "Remove", "Remove the claim"),
    ("/case/new", "Use the sample case", "Replace the case"),
  )
  tab = open_tab(address)
  rename_dana("Dana Ruiz-Lee")
  tab.click(ask)
  saved = save_elsewhere(each(Edit.all))
  tab.click(yes)
  expect saved_text(tab) == saved

  // Asked again, with nothing new, the same yes counts.
  tab.click(ask)
  tab.click(yes)
  expect saved_text(tab) != saved
}

test "the question about a property is put again if another tab changes the case meanwhile" {
  tab = open_form(:lease)
  tab.click("No")
  tab.click("Save changes")
  saved = save_elsewhere(:revalue)
  expect not tab.is_visible(css("dialog")) and saved_text(tab) == saved
  expect tab.is_visible("Another tab has changed the case, so nothing was saved. Look again.")
  tab.click("Save changes")
  expect tab.has_text(css("dialog"), "Forklift, worth $5.00")
}

test "a preview is withdrawn if another tab changes the case, or records a round first" {
  tab = open_tab("/payments")
  preview_round(tab, "2027-01-15", "80000")
  expect tab.is_visible("Confirm round 1")
  if each(true, false) {
    _ = save_elsewhere(:cap)
  } else {
    other = open_tab("/payments")
    preview_round(other, "2027-01-15", "80000")
    other.click("Confirm round 1")
  }

  expect tab.count(css(".schedule")) == 0 and not tab.has_text(css("main"), "Confirm round")
  expect tab.is_visible("The case has changed, so no round was recorded. Preview it again.")
}

test "a least payment doesn't pass to the next round when another tab records this one" {
  (tab, other) = (open_tab("/payments"), open_tab("/payments"))
  for it in [tab, other] {
    preview_round(it, "2027-01-15", "80000", least_payment: "25")
  }

  other.click("Confirm round 1")
  expect tab.is_visible("The case has changed, so no round was recorded. Preview it again.")
  expect tab.value("Least payment") == ""
  preview_round(tab, "2027-02-15", "1000")
  expect tab.texts(css(".schedule dd"))[1] == "$201.21"
}

test "a yes to undoing a round doesn't undo the one that another tab put in its place" {
  (tab, other) = (open_paid("/payments"), open_tab("/payments"))
  for it in [tab, other] { it.click("Undo round 1") }
  other.click("Undo the round")
  preview_round(other, "2027-01-15", "30000")
  other.click("Confirm round 1")
  tab.click("Undo the round")
  expect tab.texts(css(".totals dd"))[1] == "$29,999.97"
}

test "an interview that was open before a round doesn't lose it" {
  tab = open_form(:salary)
  tab.type("Amount claimed", "21000")
  other = open_tab("/payments")
  preview_round(other, "2027-01-15", "80000")
  other.click("Confirm round 1")
  tab.click("Save changes")
  expect tab.texts(css(".forecast dd"))[0] == "$21,000.00"
  expect tab.texts(css(".standing dd"))[1] == "$16,441.96"
}

test "unsaved answers outlast a corrected name, but not a change to the claim itself" {
  tab = open_tab("/claims/2/change")
  tab.click("What")
  tab.type("Amount claimed", "2900")
  tab.click("Dispute")
  answer_yes(tab, "Amount in dispute", "500")

  is_renamed = each(true, false)
  other = open_tab(if is_renamed { "/claims/1/change" } else { "/claims/2/change" })
  if is_renamed {
    other.type("Creditor’s name", "Dana Ortiz")
    for it in ["Save changes", "Correct the name on all"] { other.click(it) }
    expect tab.value("Amount in dispute") == "500"
  } else {
    other.click("What")
    other.type("Amount claimed", "2000")
    other.click("Save changes")
    expect tab.is_visible("Who is claiming?")
  }

  tab.click("Save changes")
  shown = (tab.texts(css("h1")) + rungs(tab) + tab.texts(css(".forecast dd"))).join(" | ")
  expect shown
    == if is_renamed {
      "Dana Ortiz | Ordinary $2,400.00 | Rejected $500.00 | $2,900.00 | $840.00"
    } else {
      "Dana Ruiz | Ordinary $2,000.00 | $2,000.00 | $703.02"
    }
}

test "unsaved answers outlast a name that another tab corrects on that same claim" {
  tab = open_tab("/claims/3/change")
  tab.click("What")
  tab.type("Amount claimed", "7000")
  save_under(open_tab("/"), 3, "Thomas Okafor")
  tab.click("Save changes")
  expect tab.texts(css("h1")) == ["Thomas Okafor"] and rungs(tab) == ["Priority: wages $7,000.00"]
}

test "whatever another tab saves, unsaved answers last unless it changed or moved their claim" {
  (number, change) = (each(1, 2, 8), each(Edit.all))
  tab = open_tab("/claims/{number}/change")
  name = each(none, some("Lee Park"))
  if name is some(typed) { tab.type("Creditor’s name", typed) }
  tab.click("What")
  tab.type("Short description (optional)", "Typed here")

  saved = Answers.for_claim(json.decode<Case>(save_elsewhere(change)), number)
  is_kept = (number, change) is not (1, :move) | (8, :amount)
  tab.click("What")
  expect tab.value("Short description (optional)")
    == if is_kept { "Typed here" } else { saved.description }
  tab.click("Who")
  expect tab.value("Creditor’s name")
    == if is_kept and name is some(typed) { typed } else { saved.name }
}
