import test_tabs { BrowserTab, css, open_tab, wait }
import ../rules/debt { Debt }
import ../rules/fixtures { date, day, debt_for, lodge }
import ../sample { sample_case }
import ../views/case_steps { open_with, saved_case, saved_text }
import ./steps { answer_yes, begin_claim, give_dates, rungs, save_claim }

with test_tabs

const field = "Date of the pledge (optional)"

// Lee's loan is older than the bank's, so without a date his pledge would go first.
fn open_pledge(pledged_on: Date?) -> BrowserTab {
  var case = sample_case()
  lodge(edit case, Debt {
    ..debt_for(:loan, 50_000, "Lee Park"),
    period: day("2023-01-01"),
    lodged_on: date("2026-11-16"),
    property: case.debt(6).property,
    pledged_on,
  })

  tab = open_with(case, "/claims/14/change")
  tab.click("Security")
  tab
}

// The focus starts on the month, and Tab moves to the day and then the year.
fn press_keys(tab: BrowserTab, keys: Str) {
  tab.focus(field)
  for key in keys.words() { tab.press(key) }
}

fn estimates() -> List<Text> {
  [14, 6].map(number => open_tab("/claims/{number}").texts(css(".forecast dd"))[1])
}

test "an old debt that was pledged lately waits behind the bank, until its date is cleared" {
  tab = open_tab("/")
  begin_claim(tab, "Lee Park", "Money lent", "50000")
  give_dates(tab, arose: "2023-01-01", received: "2026-11-16")
  answer_yes(tab, "Which property", "Workshop machinery ($120,000.00)")
  tab.type(field, "2026-06-01")
  save_claim(tab)
  tab.reload()
  expect rungs(tab) == ["Ordinary $50,000.00"] and tab.texts(css(".forecast dd"))[1] == "$11,389.66"
  expect tab.has_text(css(".reasons"), "made on Jun 1, 2026. Earlier pledges had used $120,000.00")
  tab.visit("/claims/6")
  expect rungs(tab)[0] == "Secured $120,000.00"
    and tab.texts(css(".forecast dd"))[1] == "$126,833.80"

  tab.visit("/claims/14/change")
  tab.click("Security")
  expect tab.value(field) == "2026-06-01"
  tab.type(field, "")
  tab.click("Save changes")
  expect rungs(tab) == ["Secured $50,000.00"]
  tab.visit("/claims/6")
  expect tab.texts(css(".forecast dd"))[1] == "$88,223.46"
}

test "a pledge's date only sets its order, even before the debt or after the filing" {
  tab = open_tab("/claims/8/change")
  tab.click("Security")
  tab.type(field, each("1990-01-01", "2099-01-01"))
  tab.click("Save changes")
  expect tab.address() == "/claims/8" and rungs(tab) == ["Secured $7,000.00"]
}

test "a half-typed date for a pledge isn't taken for a blank one" {
  tab = open_tab("/claims/8/change")
  tab.click("Security")
  tab.type(field, "0026-06-01")
  tab.click(each("Save changes", "Dispute", "Back", "Next"))
  expect saved_text(tab) is none
  expect tab.is_focused(field)
}

test "a second click doesn't save a half-typed date as blank" {
  set_time_limit(2m)
  tab = open_pledge(date("2026-06-01"))
  press_keys(tab, each("tab tab backspace", "tab tab 2 6"))
  button = each("Save changes", "Back", "Offset")
  if each(true, false) {
    tab.double_click(button)
  } else {
    for _ in 0..2 {
      tab.click(button)
      wait(2s)
    }
  }

  wait(1s)
  if tab.is_visible("Save changes") { tab.click("Save changes") }
  expect estimates() == ["$11,389.66", "$126,833.80"]
}

test "a date that's cleared a part at a time is saved as blank" {
  tab = open_pledge(date("2026-06-01"))
  press_keys(tab, "backspace tab backspace tab backspace")
  if each(true, false) { tab.click("Back") }
  tab.click("Save changes")
  expect estimates() == ["$50,000.00", "$88,223.46"]
}

fn saved_date(tab: BrowserTab) -> Date? { saved_case(tab).debt(14).pledged_on }

test "whatever is clicked, a half-typed date waits to be finished, and the answer is never blanked" {
  set_time_limit(2m)
  (was, keys) = each(
    (some(date("2026-06-01")), "tab tab backspace"),
    (some(date("2026-06-01")), "tab tab 2 6"),
    (none, "0 6 0 1"),
    (none, "0 6 0 1 2 6"),
  )

  // With another answer changed, leaving asks first.
  tab = open_pledge(was)
  tab.click("What")
  tab.type("Short description (optional)", "Bridging loan")
  tab.click("Security")
  press_keys(tab, keys)
  for buttons in ["Save changes", "Back", "Next", "Who", "Dispute", "Claims, Stay", "Yes"] {
    for _ in 0..2 {
      for button in buttons.split_text(", ") {
        tab.click(button)
        wait(1s)
      }
    }

    expect (buttons, tab.count(css("#pledged-on:invalid")), saved_date(tab)) == (buttons, 1, was)
    expect tab.has_text(css("aside"), if was is none { "Jan 1, 2023" } else { "Jun 1, 2026" })
  }

  // Hiding the field drops what was typed in it, and no more.
  is_finished = each(true, false)
  if is_finished {
    press_keys(tab, "tab tab 2 0 2 5")
  } else {
    for answer in ["No", "Yes"] { tab.click(answer) }
  }

  tab.click("Save changes")
  expect tab.address() == "/claims/14"
  expect saved_date(tab) == if is_finished { date("2025-06-01") } else { was }
}
