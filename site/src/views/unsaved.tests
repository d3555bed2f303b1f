// What the page does while the browser won't save the case.
import json
import random
import test_tabs { BrowserTab, css, open_tab, wait }
import ../interview/steps { begin_claim, give_dates, save_claim }
import ../rules/case { Case }
import ../rules/ledger { total_paid }
import ./case_steps { saved_text }
import ./round_steps { open_paid, preview_round }

with test_tabs

fn warns(tab: BrowserTab) -> Bool { tab.is_visible("This case isn’t saved.") }

fn add_claim(tab: BrowserTab) {
  begin_claim(tab, "Lee Park", "Money lent", "1000")
  give_dates(tab)
  save_claim(tab)
}

test "rounds that couldn't be saved are warned of on every screen, until a save works" {
  tab = open_paid("/payments")
  tab.set_storage_full(true)
  expect not warns(tab)
  for (number, date, amount) in [(2, "2027-02-15", "1000"), (3, "2027-03-01", "10000")] {
    tab.click("Payments")
    preview_round(tab, date, amount)
    tab.click("Confirm round {number}")
    expect tab.address() == "/payments/{number}" and warns(tab)
  }

  for link in [
    "Interview", "Payments", "Case", "Scheme", "Claims", "Tom Okafor", "Draft the letter",
  ] {
    tab.click(link)
    expect (link, warns(tab)) == (link, true)
  }

  expect tab.address() == "/claims/3/letter"
  tab.click("Download the case")
  rounds = json.decode<Case>(tab.downloads()[0].text()).rounds
  expect rounds.size == 3 and total_paid(rounds) == 88_233.48

  tab.set_storage_full(false)
  add_claim(tab)
  expect not warns(tab)
  tab.reload()
  tab.click("Payments")
  expect tab.texts(css(".totals dd"))[1] == "$88,233.48" and tab.browser_messages().is_empty()
}

type Step =
  | fill_storage
  | free_storage
  | add_claim
  | remove_claim
  | record_round
  | undo_round
  | change_details
  | change_property
  | replace_case
  | save_in_another_tab
  | reload

// `at` makes each change differ from those before it.
fn take_step(tab: BrowserTab, step: Step, at: Int) {
  match step {
    :fill_storage => tab.set_storage_full(true)
    :free_storage => tab.set_storage_full(false)
    :add_claim => add_claim(tab)
    :remove_claim => {
      tab.click("Claims")
      if not tab.is_visible("Brightline Freight") { return }
      for it in ["Brightline Freight", "Remove", "Remove the claim"] { tab.click(it) }
    }
    :record_round => {
      tab.click("Payments")
      preview_round(tab, "2027-02-15", "1500")
      tab.click(css(".next-round .row .primary"))
    }
    :undo_round => {
      tab.click("Payments")
      if not tab.is_visible(css(".past-rounds")) { return }
      for it in [css(".past-rounds button"), "Undo the round"] { tab.click(it) }
    }
    :change_details => {
      tab.click("Case")
      tab.type("Who signs the letters", "Signer {at}")
      tab.click("Save and rank again")
    }
    :change_property => {
      for it in ["Case", "Change Forklift"] { tab.click(it) }
      tab.type("What it should sell for", "{9600 + at}")
      tab.click("Save")
    }
    :replace_case => {
      for it in ["Case", "New case", "Use the sample case"] { tab.click(it) }
      if tab.is_visible(css("dialog")) { tab.click("Replace the case") }
    }
    :save_in_another_tab => take_step(open_tab("/"), :change_details, at + 100)
    :reload => tab.reload()
  }
}

// Every step that changes the case changes one of these.
fn shown(tab: BrowserTab) -> List<Text> {
  tab.click("Payments")
  figures = tab.texts(css(".totals, .creditors td"))
  tab.click("Case")
  figures + [tab.value("Who signs the letters")]
}

test "whatever is done, the page warns and a reload asks just while the case isn't the saved one" {
  set_time_limit(2m)
  var steps = List<Step>(), order = random.new(each(1, 2, 3, 4, 5))
  for _ in 0..2 { steps.extend(Step.all) }
  order.shuffle(edit steps)

  // The onlooker changes nothing, and so always has the saved case.
  (tab, onlooker) = (open_paid("/"), open_tab("/"))
  tab.set_storage_full(true)
  var was_unsaved = false
  for at, step in steps {
    asked = tab.browser_messages().size
    take_step(tab, step, at)
    expect (step, tab.browser_messages().size > asked) == (step, step == :reload and was_unsaved)
    has_warned = warns(tab)
    was_unsaved = shown(tab) != shown(onlooker)
    expect (step, has_warned) == (step, was_unsaved)
  }
}

test "the warning stays in sight, fits a phone, can't be dismissed and isn't printed" {
  tab = open_paid("/payments")
  tab.resize(each(390, 800, 1280), 700)
  tab.set_storage_full(true)
  take_step(tab, :undo_round, 0)
  tab.press("escape")
  wait(10m)
  tab.scroll_by(css(".creditors h2"), 0.0, 2000.0)
  tab.click("Download the case")
  (bar, warning) = (tab.bounding_box(css(".shell > header")), tab.bounding_box(css(".unsaved")))
  expect warning.y == bar.height and not tab.overflows_horizontally(css("html"))
  expect warns(tab) and tab.texts(css(".unsaved button")) == ["Download the case"]
  tab.set_printing(true)
  expect not warns(tab)
}

test "an unsaved case outlasts another tab's save, and doesn't write over it" {
  tab = open_paid("/")
  tab.set_storage_full(true)
  take_step(tab, :record_round, 0)
  tab.set_storage_full(false)
  take_step(tab, :save_in_another_tab, 1)
  saved = saved_text(tab)
  add_claim(tab)
  tab.click("Payments")
  expect warns(tab) and tab.is_visible("2 rounds so far") and saved_text(tab) == saved
  tab.reload()
  expect tab.browser_messages() == ["Leave site?"] and not warns(tab)
}
