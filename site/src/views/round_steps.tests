// The steps that the page tests take through a round.
import test_tabs { BrowserTab, css }
import ../rules/fixtures { paid_sample }
import ./case_steps { open_with }

// Opens the sample, after a first round of $80,000.
pub fn open_paid(address: Str) -> BrowserTab { open_with(paid_sample(), address) }

pub fn preview_round(tab: BrowserTab, date: Str, amount: Str, least_payment: Str? = none) {
  tab.type("Date of the round", date)
  tab.type("Amount to share", amount)
  if least_payment is some(text) { tab.type("Least payment", text) }
  tab.click("Preview the round")
}

// Returns each row of a table as one text.
pub fn table_rows(tab: BrowserTab, within: Str, columns: Size = 5) -> List<Text> {
  var rows = List<Text>()
  for cells in tab.texts(css("{within} tbody td")).chunks(columns) { rows.push(cells.join(" | ")) }
  rows
}
