import test_tabs { BrowserTab, css, open_tab }
import ../sample { sample_case }
import ./steps { answer_yes, begin_claim, complaint, give_dates, rungs, save_claim }

with test_tabs

test "each answer changes the preview, and the saved claim matches it after a reload" {
  tab = open_tab("/")
  begin_claim(tab, "Lee Park", "Wages or holiday pay", "26,800")
  expect rungs(tab) == ["Priority: wages $15,000.00", "Ordinary $11,800.00"]
  give_dates(tab)
  answer_yes(tab, "What was pledged", "Lathe")
  tab.type("What it should sell for", "3000")
  tab.click("Next")
  answer_yes(tab, "Total that they owed", "1500.25")
  tab.click("Next")
  answer_yes(tab, "Amount in dispute", "499.75")
  previewed = rungs(tab)
  expect previewed == [
    "Offset $1,500.25",
    "Secured $3,000.00",
    "Priority: wages $15,000.00",
    "Ordinary $6,800.00",
    "Rejected $499.75",
  ]

  tab.click("Save the claim")
  tab.reload()
  expect tab.address() == "/claims/14" and rungs(tab) == previewed

  // The new wages leave $17,620 for $100,000 of ordinary claims, so $6,800 gets $1,198.16.
  expect tab.texts(css(".forecast dd")) == ["$26,800.00", "$19,198.16"]
}

test "another spelling of a name doesn't earn another cap or offset" {
  tab = open_tab("/")
  name = each(" dana  RUIZ.", "DanaRuiz", "Dana R’uiz")
  begin_claim(tab, name, "Wages or holiday pay", "1000")
  give_dates(tab)
  tab.click("Offset")
  expect tab.value("Total that they owed") == "1200.00"
  save_claim(tab)
  expect tab.texts(css("h1")) == ["Dana Ruiz"] and rungs(tab) == ["Ordinary $1,000.00"]
}

test "a name that only begins like a known one doesn't keep that creditor's details" {
  tab = open_tab("/interview")
  tab.type("Creditor’s name", "wal")
  tab.click("Walter Pine")
  expect tab.is_checked("They’re a director or an owner of the company")
  tab.type("Creditor’s name", "Walter Pines")
  expect not tab.is_checked("They’re a director or an owner of the company")
}

test "a second debt on a property gets only what the first leaves" {
  tab = open_tab("/")
  begin_claim(tab, "Lee Park", "Money lent", "4000")
  give_dates(tab)
  answer_yes(tab, "Which property", "Forklift ($9,500.00)")
  expect rungs(tab) == ["Secured $2,500.00", "Ordinary $1,500.00"]
}

test "a Yes that's changed to No leaves no trace" {
  tab = open_tab("/")
  begin_claim(tab, "Lee Park", "Money lent", "4000")
  give_dates(tab)
  for field in ["What it should sell for", "Total that they owed", "Amount in dispute"] {
    answer_yes(tab, field, "100")
    expect rungs(tab).size == 2
    tab.click("No")
    tab.click(css("form .primary"))
  }

  expect tab.address() == "/claims/14" and rungs(tab) == ["Ordinary $4,000.00"]
}

test "skipping to the end goes back to the first gap" {
  tab = open_tab("/interview")
  save_claim(tab)
  expect complaint(tab) == "Enter the creditor’s name." and tab.is_focused("Creditor’s name")
  tab.type("Creditor’s name", "Lee Park")
  expect complaint(tab) == ""
  save_claim(tab)
  expect complaint(tab) == "Choose what the debt is for."
  tab.click("Tax")
  tab.type("Amount claimed", each("0", "-5", "1.234", "lots", "1000000000000"))
  save_claim(tab)
  expect complaint(tab) == "Enter the amount that’s claimed."
}

test "dates that are missing, short or backward are pointed out" {
  tab = open_tab("/")
  begin_claim(tab, "Lee Park", "Tax", "100")
  give_dates(tab, arose: "0026-09-01")
  expect tab.is_visible("When did the debt arise?")
  save_claim(tab)
  expect complaint(tab) == "Enter the full date on which the debt arose."
  give_dates(tab, received: "")
  expect complaint(tab) == "Enter the full date on which the claim was received."
  tab.click("Evenly, over a period")
  expect complaint(tab) == "Enter the last day in full."
  tab.type("Last day", "2026-08-31")
  expect complaint(tab) == "The last day can’t be before the first."
}

test "a property can't be listed twice, and a dispute can't be larger than the claim" {
  tab = open_tab("/")
  begin_claim(tab, "Lee Park", "Tax", "100")
  give_dates(tab)
  answer_yes(tab, "What was pledged", each("forklift", "Fork-lift", "Delivery  truck."))
  tab.click("Next")
  expect complaint(tab).starts_with("Choose that property from the list")
  tab.click("No")
  tab.click("Dispute")
  answer_yes(tab, "Amount in dispute", "100.01")
  tab.click("Save the claim")
  expect complaint(tab) == "That’s more than the $100.00 that’s claimed."
}

test "a changed claim replaces the old one, and doesn't compete with it" {
  tab = open_tab("/claims/3")
  tab.click("Change answers")
  tab.type("Creditor’s name", "Thomas Okafor")
  expect tab.is_visible("This corrects the name on every claim by Tom Okafor.")
  tab.click("What")
  tab.type("Amount claimed", "15000")
  expect rungs(tab) == ["Priority: wages $15,000.00"]
  tab.click("Save changes")
  expect tab.address() == "/claims/3" and tab.texts(css("h1")) == ["Thomas Okafor"]
  expect rungs(tab) == ["Priority: wages $15,000.00"]
  tab.click("Claims")
  expect tab.is_visible("13 claims")
}

test "leaving a half-finished interview asks first, and saves nothing" {
  tab = open_tab("/")
  begin_claim(tab, "Lee Park", "Tax", "100")
  tab.click("Claims")
  tab.click("Stay")
  tab.click("Back")
  expect tab.value("Amount claimed") == "100.00"
  tab.back()
  tab.click("Leave")
  expect tab.is_visible("13 claims")
}

test "a double click on Save adds one claim" {
  tab = open_tab("/")
  begin_claim(tab, "Lee Park", "Tax", "100")
  give_dates(tab)
  tab.click("Dispute")
  tab.double_click("Save the claim")
  tab.click("Claims")
  expect tab.is_visible("14 claims")
}

test "the optional answers reach the letter" {
  tab = open_tab("/")
  begin_claim(tab, "Lee Park", "Goods, services or rent", "1100")
  tab.click("Who")
  tab.type("Address for the letter (optional)", "2 Mill Lane")
  tab.click("They’re a director or an owner of the company")
  tab.click("Next")
  tab.type("Short description (optional)", "Yard rent")
  tab.click("Next")
  tab.click("Evenly, over a period")
  tab.type("First day", "2026-09-24")
  tab.type("Last day", "2026-10-03")
  tab.type("Claim received on", "2026-11-02")
  tab.click("Dispute")
  answer_yes(tab, "Amount in dispute", "100")
  tab.type("Reason for the letter (optional)", "No fee was agreed.")
  tab.click("Save the claim")
  expect rungs(tab) == ["Deferred $700.00", "Rejected $400.00"]

  tab.click("Draft the letter")
  for words in ["2 Mill Lane", "Claim 14: Yard rent", "$100.00 is disputed. No fee was agreed."] {
    expect tab.has_text(css(".sheet"), words)
  }
}

test "a claim that moves to another creditor leaves both creditors' details as they were" {
  tab = open_tab("/claims/1/change")
  tab.type("Creditor’s name", "Walter Pine")
  tab.click("Save changes")

  // He's an insider who owes nothing, and Dana Ruiz's offset goes to her remaining claim.
  expect rungs(tab) == ["Deferred $21,100.00"]
  tab.visit("/claims/5")
  expect rungs(tab) == ["Deferred $25,000.00"]
  tab.visit("/claims/2")
  expect rungs(tab) == ["Offset $1,200.00", "Priority: wages $1,200.00"]
}

test "correcting a name keeps the offset and the insider's tick, though it passes a known name" {
  tab = open_tab("/")
  begin_claim(tab, "Tom Okafor Jr", "Money lent", "4000")
  give_dates(tab)
  tab.click("Offset")
  answer_yes(tab, "Total that they owed", "500")
  tab.click("Who")
  tab.click("They’re a director or an owner of the company")
  for name in ["Tom Okafor J", "Tom Okafor ", "Tom Okafor Sr"] { tab.type("Creditor’s name", name) }
  save_claim(tab)
  expect rungs(tab) == ["Offset $500.00", "Deferred $3,500.00"]
}

table Typed | text: Str     | saved_address: Str            | saved_debt: Str? {
  stranger  | "Lee Park"    | ""                            | none
  dana      | "Dana Ruiz"   | "14 Alder Street\nPort Ansel" | "1200.00"
  walter    | "walter pine" | ""                            | none
}

// `owed` is none if the answer is No.
data AboutCreditor { address: Text, is_insider: Bool, owed: Text? }

fn shown_about_creditor(tab: BrowserTab) -> AboutCreditor {
  tab.click("Offset")
  owed: Text? = if tab.is_checked("Yes") { tab.value("Total that they owed") } else { none }
  tab.click("Who")
  AboutCreditor {
    address: tab.value("Address for the letter (optional)"),
    is_insider: tab.is_checked("They’re a director or an owner of the company"),
    owed,
  }
}

test "each name shows what was last answered about it, or else what's saved" {
  order = [Typed.stranger, :dana, :walter, :stranger, :walter, :dana, :stranger]
  tab = open_tab("/interview")
  var answered = Map<Typed, AboutCreditor>()
  for at, name in order {
    tab.type("Creditor’s name", name.text)
    saved = AboutCreditor {
      address: name.saved_address,
      is_insider: name == :walter,
      owed: name.saved_debt.map(it => Text(it)),
    }

    expected = copy (answered.get(name) else saved)
    expect shown_about_creditor(tab) == expected

    (address, owed) = ("{at} Mill Lane", "{at + 1}.00")
    tab.type("Address for the letter (optional)", address)
    tab.click("They’re a director or an owner of the company")
    tab.click("Offset")
    answer_yes(tab, "Total that they owed", owed)
    tab.click("Who")
    answered[name] = AboutCreditor { address, is_insider: not expected.is_insider, owed }
  }
}

test "a short form of a known name still has that name suggested" {
  tab = open_tab("/interview")
  tab.type("Creditor’s name", "D. Ruiz")
  expect tab.texts(css("[role=option]")) == ["Dana Ruiz"]
}

test "every creditor is suggested first for the usual other ways of writing their name" {
  tab = open_tab("/interview")
  for _, creditor in sample_case().creditors {
    words = creditor.name.words().list()
    (first, rest) = (words[0], words[1..].join(" "))
    others: List<Text> = [
      "{first[..1]}. {rest}",
      "{rest}, {first}",
      "{first} M. {rest}",
      "{first} {rest} Ltd".upper_ascii(),
    ]

    for typed in others {
      tab.type("Creditor’s name", typed)
      expect (typed, tab.texts(css("[role=option]")).first()) == (typed, some(creditor.name))
    }
  }
}

test "a dispute is open until it's marked final, which the letter says and no estimate shows" {
  tab = open_tab("/claims/7/letter")
  expect tab.has_text(css(".sheet"), "arose on Jun 12, 2026. Its dispute is open.")
  tab.visit("/claims/7/change")
  tab.click("Dispute")
  tab.click("The dispute is final")
  tab.click("Save changes")
  expect tab.texts(css(".forecast dd")) == ["$64,000.00", "$30,600.00"]
  tab.click("Draft the letter")
  expect tab.has_text(css(".sheet"), "arose on Jun 12, 2026. Its dispute is final.")

  tab.visit("/claims/7/change")
  tab.click("Dispute")
  expect tab.is_checked("The dispute is final")
  tab.click("No")
  tab.click("Save changes")
  tab.click("Draft the letter")
  expect not tab.has_text(css(".sheet"), "Its dispute")
}
