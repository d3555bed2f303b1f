// What the page does while the browser won't save the case.
import json
import test_tabs { BrowserTab, css, open_tab }
import ../interview/steps { begin_claim, give_dates, save_claim }
import ../rules/case { Case }
import ../rules/ledger { total_paid }
import ./round_steps { open_paid, preview_round }

with test_tabs

fn warns(tab: BrowserTab) -> Bool { tab.is_visible("This case isn’t saved.") }

fn add_claim(tab: BrowserTab) {
  begin_claim(tab, "Lee Park", "Money lent", "1000")
  give_dates(tab)
  save_claim(tab)
}

test "rounds that couldn't be saved are warned of on every screen, until a save works" {
  tab = open_paid("/payments")
  tab.set_storage_full(true)
  expect not warns(tab)
  for (number, date, amount) in [(2, "2027-02-15", "1000"), (3, "2027-03-01", "10000")] {
    tab.click("Payments")
    preview_round(tab, date, amount)
    tab.click("Confirm round {number}")
    expect tab.address() == "/payments/{number}" and warns(tab)
  }

  for link in [
    "Interview", "Payments", "Case", "Scheme", "Claims", "Tom Okafor", "Draft the letter",
  ] {
    tab.click(link)
    expect (link, warns(tab)) == (link, true)
  }

  expect tab.address() == "/claims/3/letter"
  tab.click("Download the case")
  rounds = json.decode<Case>(tab.downloads()[0].text()).rounds
  expect rounds.size == 3 and total_paid(rounds) == 88_233.48

  tab.set_storage_full(false)
  add_claim(tab)
  expect not warns(tab)
  tab.reload()
  tab.click("Payments")
  expect tab.texts(css(".totals dd"))[1] == "$88,233.48" and tab.browser_messages().is_empty()
}

type Step =
  | fill_storage
  | free_storage
  | add_claim
  | remove_claim
  | record_round
  | undo_round
  | change_details
  | change_property
  | replace_case
  | save_in_another_tab
  | reload

// `at` makes each change differ from those before it.
fn take_step(tab: BrowserTab, step: Step, at: Int) {
  match step {
    :fill_storage => tab.set_storage_full(true)
    :free_storage => tab.set_storage_full(false)
    :add_claim => add_claim(tab)
    :remove_claim => {
      tab.click("Claims")
      if not tab.is_visible("Brightline Freight") { return }
      for it in ["Brightline Freight", "Remove", "Remove the claim"] { tab.click(it) }
    }
    :record_round => {
      tab.click("Payments")
      preview_round(tab, "2027-02-15", "1500")
      tab.click(css(".next-round .row .primary"))
    }
    :undo_round => {
      tab.click("Payments")
      if not tab.is_visible(css(".past-rounds")) { return }
      for it in [css(".past-rounds button"), "Undo the round"] { tab.click(it) }
    }
    :change_details => {
      tab.click("Case")
      tab.type("Who signs the letters", "Signer {at}")
      tab.click("Save and rank again")
    }
    :change_property => {
      for it in ["Case", "Change Forklift"] { tab.click(it) }
      tab.type("What it should sell for", "{9600 + at}")
      tab.click("Save")
    }
    :replace_case => {
      for it in ["Case", "New case", "Use the sample case"] { tab.click(it) }
      if tab.is_visible(css("dialog")) { tab.click("Replace the case") }
    }
    :save_in_another_tab => {
      other = open_tab("/")
      take_step(other, :change_details, at + 100)
      other.close()
    }
    :reload => tab.reload()
  }
}

fn is_unsaved(tab: BrowserTab) -> Bool {
  for it in ["Case", "Download"] { tab.click(it) }
  shown = tab.downloads().last() else panic("nothing was downloaded")
  tab.stored(:unsent, "case") != shown.text()
}

test "whatever is done, the page warns and a reload asks just while the case isn't the saved one" (
  steps: [Step; 6],
) {
  set_time_limit(2m)
  tab = open_paid("/")
  tab.set_storage_full(true)
  for at, step in steps {
    take_step(tab, step, at)
    has_warned = warns(tab)
    expect (step, has_warned) == (step, is_unsaved(tab))
  }

  (was_unsaved, asked) = (is_unsaved(tab), tab.browser_messages().size)
  tab.reload()
  expect (tab.browser_messages()[asked..] == ["Leave site?"]) == was_unsaved
}
