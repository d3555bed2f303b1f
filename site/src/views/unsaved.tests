// What the page does while the browser won't save the case.
import json
import test_tabs { BrowserTab, css, open_tab }
import ../interview/steps { begin_claim, give_dates, save_claim }
import ../rules/case { Case }
import ../rules/ledger { total_paid }
import ./round_steps { open_paid, preview_round }

with test_tabs

fn warns(tab: BrowserTab) -> Bool { tab.is_visible("This case isn’t saved.") }

fn add_claim(tab: BrowserTab) {
  begin_claim(tab, "Lee Park", "Money lent", "1000")
  give_dates(tab)
  save_claim(tab)
}

test "rounds that couldn't be saved are warned of on every screen, until a save works" {
  tab = open_paid("/payments")
  tab.set_storage_full(true)
  expect not warns(tab)
  for (number, date, amount) in [(2, "2027-02-15", "1000"), (3, "2027-03-01", "10000")] {
    tab.click("Payments")
    preview_round(tab, date, amount)
    tab.click("Confirm round {number}")
    expect tab.address() == "/payments/{number}" and warns(tab)
  }

  for link in [
    "Interview", "Payments", "Case", "Scheme", "Claims", "Tom Okafor", "Draft the letter",
  ] {
    tab.click(link)
    expect (link, warns(tab)) == (link, true)
  }

  expect tab.address() == "/claims/3/letter"
  tab.click("Download the case")
  rounds = json.decode<Case>(tab.downloads()[0].text()).rounds
  expect rounds.size == 3 and total_paid(rounds) == 88_233.48

  tab.set_storage_full(false)
  add_claim(tab)
  expect not warns(tab)
  tab.reload()
  tab.click("Payments")
  expect tab.texts(css(".totals dd"))[1] == "$88,233.48" and tab.browser_messages().is_empty()
}
