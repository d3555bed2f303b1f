// A pledge's date is optional, so a half-typed one mustn't pass for a blank one.
import json
import test_tabs { BrowserTab, css, open_tab, wait }
import time { Date }
import ../rules/case { Case }
import ../rules/debt { Debt }
import ../rules/fixtures { date, day, debt_for, lodge }
import ../sample { sample_case }

with test_tabs

const field = "Date of the pledge (optional)"

// Lee's loan is older than the bank's, so without a date his pledge would go first.
fn open_pledge(pledged_on: Date?) -> BrowserTab {
  var case = sample_case()
  lodge(edit case, Debt {
    ..debt_for(:loan, 50_000, "Lee Park"),
    period: day("2023-01-01"),
    lodged_on: date("2026-11-16"),
    property: case.debt(6).property,
    pledged_on,
  })

  tab = open_tab("/claims/14/change")
  tab.store(:unsent, "case", json.encode(case))
  tab.click("Security")
  tab
}

// The focus starts on the month, and Tab moves to the day and then the year.
fn press_keys(tab: BrowserTab, keys: Str) {
  tab.focus(field)
  for key in keys.words() { tab.press(key) }
}

fn estimates() -> List<Text> {
  [14, 6].map(number => open_tab("/claims/{number}").texts(css(".forecast dd"))[1])
}

test "a second click doesn't save a half-typed date as blank" {
  set_time_limit(2m)
  tab = open_pledge(date("2026-06-01"))
  press_keys(tab, each("tab tab backspace", "tab tab 2 6"))
  button = each("Save changes", "Back", "Offset")
  if each(true, false) {
    tab.double_click(button)
  } else {
    for _ in 0..2 {
      tab.click(button)
      wait(2s)
    }
  }

  wait(1s)
  if tab.is_visible("Save changes") { tab.click("Save changes") }
  expect estimates() == ["$11,389.66", "$126,833.80"]
}

test "a date that's cleared a part at a time is saved as blank" {
  tab = open_pledge(date("2026-06-01"))
  press_keys(tab, "backspace tab backspace tab backspace")
  if each(true, false) { tab.click("Back") }
  tab.click("Save changes")
  expect estimates() == ["$50,000.00", "$88,223.46"]
}
