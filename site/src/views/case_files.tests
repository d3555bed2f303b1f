import test_tabs { BrowserTab, css, open_tab }
import ../interview/steps { begin_claim, give_dates, save_claim }
import ../rules/fixtures { case_v1 }
import ./case_steps { choose_file, saved_text, store_text }

with test_tabs

fn start_acme(tab: BrowserTab) {
  tab.click("Start your own case")
  tab.type("Company", "Acme")
  tab.type("Filed for insolvency on", "2026-10-15")
  tab.type("Claims are due by", "2026-12-31")
  tab.type("Money available, apart from pledged property", "250")
  tab.click("Start the case")
}

test "a new case starts empty, and pays its first claim from its own money" {
  tab = open_tab("/")
  start_acme(tab)
  expect tab.texts(css("h1")) == ["Acme"] and tab.is_visible("Nobody is in line yet")
  expect not tab.is_visible("Start your own case")
  begin_claim(tab, "Lee Park", "Money lent", "1000")
  give_dates(tab)
  save_claim(tab)
  expect tab.texts(css(".forecast dd")) == ["$1,000.00", "$250.00"]
}

test "someone's own work is only replaced if they agree" {
  tab = open_tab("/")
  start_acme(tab)
  (answer, company) = each(("Cancel", "Acme"), ("Replace the case", "Harbor & Pine Furniture"))
  tab.visit("/case/new")
  tab.click("Use the sample case")
  tab.click(answer)
  tab.visit("/")
  expect tab.texts(css("h1")) == [company]
}

test "a downloaded case opens in another browser" {
  tab = open_tab("/case")
  tab.type("Money available, apart from pledged property", "104900")
  tab.click("Save and rank again")
  tab.click("Download")

  other = open_tab("/case", browser: "laptop")
  choose_file(other, tab.downloads()[0].text())
  expect other.is_visible("13 claims") and other.texts(css(".tiers strong"))[4] == "50%"
}

test "a file that isn't a case changes nothing" {
  tab = open_tab("/case")
  choose_file(tab, each("", "\{}", "name,amount"))
  expect tab.is_visible("That file isn’t a case that this page can read. Nothing was changed.")
  expect tab.value("Company") == "Harbor & Pine Furniture"
}

test "a saved case that can't be read is reported" {
  tab = open_tab("/")
  store_text(tab, "damaged")
  expect tab.has_text(css(".alert.danger"), "The saved case couldn’t be read")
}

test "a case from the first version opens, and two spellings in it share one cap and one offset" {
  tab = open_tab("/case")
  if each(true, false) { choose_file(tab, case_v1) } else { store_text(tab, case_v1) }
  tab.visit("/")
  tab.reload()
  expect tab.texts(css("tbody a")) == ["Ann Lee", "J.P. Hart", "J.P. Hart"]
  expect tab.texts(css(".stats dd"))[..3] == ["$30,500.00", "$100.00", "$500.00"]
  expect tab.texts(css(".tiers small"))[1] == "$15,000.00 of $15,000.00"
}

test "the sample counts as someone's work once they've changed it" {
  tab = open_tab("/case")
  tab.type("Money available, apart from pledged property", "104900")
  tab.click("Save and rank again")
  choose_file(tab, case_v1)
  tab.click("Cancel")
  expect tab.value("Money available, apart from pledged property") == "104900.00"
}

test "on every screen, a saved case that can't be read can be downloaded just as it was saved" {
  text = each(
    case_v1.first_bytes(900),
    case_v1.replace(`{"details"`, `{"stet_version":99,"details"`),
    case_v1.replace(`"wage_days":180`, `"wage_days":-1`),
  )
  tab = open_tab(each("/", "/interview", "/claims/1", "/claims/1/change", "/case", "/case/new"))
  store_text(tab, text)

  // A dialog is modal, so nothing behind it can save.
  expect tab.has_text(css("dialog"), "The saved case couldn’t be read")
  tab.press("escape")
  tab.click("Download what was saved")
  expect tab.downloads()[0].text() == text and saved_text(tab) == text
}

test "a saved case that can't be read is discarded only after a yes, and then the page works" {
  tab = open_tab("/")
  store_text(tab, "damaged")
  tab.click("Discard it")
  tab.click("Cancel")
  expect saved_text(tab) == "damaged"
  tab.click("Discard it")
  tab.click("Discard the case")
  start_acme(tab)
  tab.reload()
  expect tab.texts(css("h1")) == ["Acme"] and not tab.is_visible(css("dialog"))
}

test "when an older case's creditors are joined, the page says who they were until it's told OK" {
  tab = open_tab("/case")
  text = case_v1
    .replace(`"name":"J.P. Hart"`, `"name":"Anna Lee"`)
    .replace(`"JP Hart","address":"2 Mill Lane","is_insider":false`, `"Ann Alee","is_insider":true`)
  if each(true, false) { choose_file(tab, text) } else { store_text(tab, text) }
  tab.visit("/")
  tab.reload()
  expect tab.texts(css(".alert li")) == [
    "Anna Lee, with claim 1, owed the company $100.00.",
    "Ann Alee, with claim 2, owed the company $100.00 and was a director or an owner.",
  ]

  tab.click("I’ve checked these")
  tab.reload()
  expect tab.count(css(".alert")) == 0 and tab.is_visible("3 claims")
}
